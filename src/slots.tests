import ./keys { key_of }

test "a wrong guess changes no answer" {
  var slots = Slots()
  for page in 0..4 { slots.put(u8(page), key_of(1, page), u64(page)) }
  guess = each(0..4)
  ways = each(4, 64)
  for at in 0..slots.guesses.size { slots.guesses[at] = u8(guess) }
  for page in 0..4 {
    expect slots.try_guess(key_of(1, page)) == if page == guess { some(u64(page)) } else { none }
    expect slots.find(key_of(1, page), 0, ways) == u8(page)
    expect slots.try_guess(key_of(2, page)) is none
    expect slots.find(key_of(2, page), 0, ways) is none
  }

  slots.clear_all()
  for page in 0..4 {
    expect slots.try_guess(key_of(1, page)) is none
    expect slots.find(key_of(1, page), 0, ways) is none
  }
}
