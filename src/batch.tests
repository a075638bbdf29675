fn work_for(limit: Size, counts: [Size]) -> Work {
  var batch = Batch(limit)
  size = each(PageSize.all)
  for count in counts { batch.add(Space(1), Run { first: 0, count, size }) }
  batch.work
}

test work_for {
  4, []        => :nothing
  4, [1, 3]    => :invalidate(4)
  4, [1, 3, 1] => :flush
  4, [5, 1]    => :flush
  0, [0]       => :nothing
  0, [1]       => :flush
}
