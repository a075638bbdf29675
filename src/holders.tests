test "a space is forgotten with its last holder" {
  var holders = Holders()
  for core in [200, 3, 64] { holders.add(Space(1), core) }
  var visited = List<Size>()
  holders.of(Space(1)).each(core => visited.push(core))
  expect visited == [3, 64, 200]
  for core in [3, 200, 64] { holders.remove(Space(1), core) }
  expect holders.cores.is_empty()
}
