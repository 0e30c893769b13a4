fn idle() -> State { State { cableway: Cableway(River(1, 60_000, 5_000)) } }

test "the machine is free as soon as an order ends, and the result waits for its caller" {
  var state = idle(), tx = Tx.for_test()
  first = state.place(:sound(10_000))
  while state.is_busy() { state.tick(edit tx) }

  second = state.place(:sound(20_000))
  expect state.take_news(first) is [:sounded(sounding)] and sounding.position == 10_000
  state.withdraw(first)
  expect state.is_busy() and not state.has_news(second)
}

test "a withdrawn order leaves nothing behind, and the meter comes out of the water" {
  var state = idle(), tx = Tx.for_test()
  order = state.place(:sound(10_000))
  while state.cableway.readings().speed is none { state.tick(edit tx) }

  state.withdraw(order)
  for _ in 0..30 { state.tick(edit tx) }
  expect not state.is_busy() and state.news.is_empty()
  expect state.cableway.readings().speed is none
}

test "a finished crossing is kept though its total is never read, and a withdrawn one isn't" {
  var state = idle(), tx = Tx.for_test()
  plan = Plan { first: 2, extra: 0 }
  unfinished = state.place(:cross(plan))
  while not state.has_news(unfinished) { state.tick(edit tx) }
  state.withdraw(unfinished)

  unread = state.place(:cross(plan))
  while state.is_busy() {
    expect state.book.entries.is_empty()
    state.tick(edit tx)
  }

  state.withdraw(unread)
  expect state.book.entries.map(entry => entry.total.number) == [1]
}
