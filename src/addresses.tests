fn numbers(first: Page, count: Size, size: PageSize) -> (Int, Int) {
  span = Span { first, count }.numbers(size)
  (span.first, span.count)
}

test numbers {
  600, 3, :small           => (600, 3)
  600, 1, :large           => (1, 1)
  600, 0, :large           => (1, 0)
  512, 512, :large         => (1, 1)
  511, 2, :large           => (0, 2)
  512, 513, :large         => (1, 2)
  262_143, 2, :huge        => (0, 2)
  page_count - 1, 1, :huge => (0x3_ffff_ffff, 1)
  0, page_count, :huge     => (0, 0x4_0000_0000)
}
