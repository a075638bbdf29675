test "a space is forgotten with its last holder" {
  var holders = Holders()
  for core in [200, 3, 64] { holders.add(Space(1), core) }
  var visited = List<Size>()
  var next = 0
  while holders.of(Space(1)).first_from(next) is some(core) {
    visited.push(core)
    next = core + 1
  }

  expect visited == [3, 64, 200] and holders.of(Space(1)).list() == visited
  for core in [3, 200, 64] { holders.remove(Space(1), core) }
  expect holders.cores.is_empty()
}
