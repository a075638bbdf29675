const shape = BufferShape { sets: 1, ways: 4 }

// The proofs only cover calls that return, so this shows that a run really gets through them.
test "an old translation lingers until its unmapping completes, and no longer" {
  editor = Space(1)
  var simulator = Simulator(Config { cores: 3, ways: each(4, 12) }, shape, shape)
  simulator.set_mapping(editor, 7, :small, 70)
  for core in 0..3 {
    simulator.switch_to(core, editor)
    expect simulator.access(core, 7) == :miss(70)
  }

  simulator.go_idle(2)
  simulator.set_mapping(editor, 7, :small, 71)
  if each(false, true) {
    simulator.unmap_all(editor)
  } else {
    simulator.unmap(editor, 7, 1, :small)
  }

  expect simulator.access(1, 7) == :hit(70)
  expect simulator.lingering.keys() == [Entry { region: region_of(editor, 7, :small), frame: 70 }]

  expect simulator.complete(0, editor).interrupts.map(sent => sent.to) == [1]
  expect simulator.lingering.is_empty()
  simulator.switch_to(2, editor)
  for core in 0..3 { expect simulator.access(core, 7) == :miss(71) }
}

test "a larger translation lingers until any one of its pages is unmapped" {
  editor = Space(1)
  size = each(PageSize.large, PageSize.huge)
  mapping = Mapping { frame: 70, size }
  var simulator = Simulator(Config { cores: 3 }, shape, shape)
  simulator.set_mapping(editor, 0, size, 70)
  for core in 0..3 {
    simulator.switch_to(core, editor)
    expect simulator.access_sized(core, 7) == :miss(mapping)
  }

  simulator.go_idle(2)
  simulator.set_mapping(editor, 0, size, none)
  simulator.unmap(editor, size.pages, 1, :small)
  _ = simulator.complete(0, editor)
  expect simulator.access_sized(1, 8) == :hit(mapping) and simulator.lingering.size == 1

  simulator.unmap(editor, size.pages - 1, 1, :small)
  _ = simulator.complete(0, editor)
  expect simulator.lingering.is_empty()
  simulator.switch_to(2, editor)
  for core in 0..3 { expect simulator.access_sized(core, 7) == :fault }
}

test "a retired space's old translations don't linger, though nothing was unmapped" {
  editor = Space(1)
  var simulator = Simulator(Config { cores: 2 }, shape, shape)
  simulator.set_mapping(editor, 7, :small, 70)
  simulator.switch_to(1, editor)
  expect simulator.access(1, 7) == :miss(70)
  simulator.go_idle(1)
  simulator.set_mapping(editor, 7, :small, 71)
  expect simulator.retire(editor) == [1] and simulator.lingering.is_empty()
  simulator.switch_to(1, editor)
  expect simulator.access(1, 7) == :miss(71)
}
