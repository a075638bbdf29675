// The proofs only cover calls that return, so this shows that a run really gets through them.
test "an old translation lingers until its unmapping completes, and no longer" {
  editor = Space(1)
  var simulator = Simulator(Config { cores: 3, ways: each(4, 12) })
  simulator.set_mapping(editor, 7, 70)
  for core in 0..3 {
    simulator.switch_to(core, editor)
    expect simulator.access(core, 7) == :miss(70)
  }

  simulator.go_idle(2)
  simulator.set_mapping(editor, 7, 71)
  if each(false, true) { simulator.unmap_all(editor) } else { simulator.unmap(editor, 7, 1) }
  expect simulator.access(1, 7) == :hit(70)
  expect simulator.lingering.keys() == [Mapping { space: editor, page: 7, frame: 70 }]

  expect simulator.complete(0, editor).interrupts.map(sent => sent.to) == [1]
  expect simulator.lingering.is_empty()
  simulator.switch_to(2, editor)
  for core in 0..3 { expect simulator.access(core, 7) == :miss(71) }
}
