test "tags are found until they're cleared, and each owner is released once" {
  var tags = Tags(), holders = Holders()
  owners = List.filled_by(each(0, 1, few, few + 1, 30), at => Space(at))
  for at, space in owners { expect tags.get(space) is none and tags.add(space) == at + 1 }
  for at, space in owners { expect tags.get(space) == at + 1 }

  // Removing a space's last holder a second time would panic.
  for space in owners { holders.add(space, 3) }
  tags.clear(3, edit holders)
  expect holders == Holders()
  for space in owners { expect tags.get(space) is none }
  expect tags.add(Space(5)) == 1 and tags.get(Space(5)) == 1
}
