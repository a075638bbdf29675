import ./keys { key_of }

test "a wrong guess changes no answer" {
  var slots = Slots()
  for number in 0..4 { slots.put(u8(number), key_of(1, number), u64(number)) }
  guess = each(0..4)
  ways = each(4, 64)
  for at in 0..slots.guesses.size { slots.guesses[at] = u8(guess) }
  for number in 0..4 {
    expect slots.try_guess(key_of(1, number))
      == if number == guess { some(u64(number)) } else { none }
    expect slots.find(key_of(1, number), 0, ways) == u8(number)
    expect slots.try_guess(key_of(2, number)) is none
    expect slots.find(key_of(2, number), 0, ways) is none
  }

  slots.clear_all()
  for number in 0..4 {
    expect slots.try_guess(key_of(1, number)) is none
    expect slots.find(key_of(1, number), 0, ways) is none
  }
}
