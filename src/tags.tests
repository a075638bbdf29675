test "tags are found until they're cleared, and each owner is released once" {
  var tags = Tags(), holders = Holders()
  owners = List.filled_by(each(0, 1, few, few + 1, 30), at => Space(at))
  for at, space in owners { expect tags.get(space) is none and tags.add(space) == at + 1 }
  for at, space in owners { expect tags.get(space) == at + 1 }

  // Removing a space's last holder a second time would panic.
  for space in owners { holders.add(space, 3) }
  tags.clear(3, edit holders)
  expect holders == Holders()
  for space in owners { expect tags.get(space) is none }
  expect tags.add(Space(5)) == 1 and tags.get(Space(5)) == 1
}

test "a tag that's given back goes to the next newcomer, lowest first" {
  var tags = Tags()
  for number in 1..=200 { _ = tags.add(Space(number)) }
  for number in [130, few, 200, 1, few + 1] {
    expect tags.remove(Space(number)) == number and tags.get(Space(number)) is none
  }

  expect List.filled_by(6, at => tags.add(Space(1000 + at))) == [1, few, few + 1, 130, 200, 201]
  for number in [2, few - 1, few + 2, 199] { expect tags.get(Space(number)) == number }
}

test "a space that comes back is found under its new tag, and is released once" {
  var tags = Tags(), holders = Holders()
  for number in 1..=12 { _ = tags.add(Space(number)) }
  high = each(3, few, 12)
  for number in [high, 2] { _ = tags.remove(Space(number)) }
  expect tags.add(Space(high)) == 2 and tags.get(Space(high)) == 2

  for number in 1..=12 {
    if number != 2 { holders.add(Space(number), 3) }
  }

  tags.clear(3, edit holders)
  expect holders == Holders()
  expect List.filled_by(12, at => tags.add(Space(at))) == List.filled_by(12, at => at + 1)
}
