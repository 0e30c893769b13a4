fn idle() -> State { State { cableway: Cableway(River(1, 60_000, 5_000)) } }

test "the machine is free as soon as an order ends, and the result waits for its caller" {
  var state = idle(), tx = Tx.for_test()
  first = state.place(:sound(10_000))
  while state.is_busy() { state.tick(edit tx) }

  second = state.place(:sound(20_000))
  expect state.take_news(first) is [:sounded(sounding)] and sounding.position == 10_000
  state.withdraw(first)
  expect state.is_busy() and not state.has_news(second)
}

test "a stop outranks a shutdown, and both outrank a busy machine or having nothing to resume" {
  var state = idle()
  if each(false, true) { _ = state.place(:sound(0)) }

  order = each(Order.sound(60_000), Order.cross(Plan {}), Order.resume)
  expect state.refusal(order, is_shutting_down: true) == :shutdown
  expect state.refusal(:sound(60_001), is_shutting_down: true) == :shutdown

  is_shutting_down = each(false, true)
  expect state.refusal(order, is_behind_stop: true, is_shutting_down) == :behind_stop
  expect state.refusal(:sound(60_001), is_behind_stop: true, is_shutting_down) == :beyond_far_bank
}

test "a withdrawn order leaves nothing behind, and the meter comes out of the water" {
  var state = idle(), tx = Tx.for_test()
  order = state.place(:sound(10_000))
  while state.cableway.readings().speed is none { state.tick(edit tx) }

  state.withdraw(order)
  for _ in 0..30 { state.tick(edit tx) }
  expect not state.is_busy() and state.news.is_empty()
  expect state.cableway.readings().speed is none
}

test "a finished crossing is booked though its total is never read, and a withdrawn one isn't" {
  var state = idle(), tx = Tx.for_test()
  plan = Plan { first: 2, extra: 0 }
  unfinished = state.place(:cross(plan))
  while not state.has_news(unfinished) { state.tick(edit tx) }
  state.withdraw(unfinished)

  unread = state.place(:cross(plan))
  while state.is_busy() {
    expect state.book.entries.is_empty()
    state.tick(edit tx)
  }

  state.withdraw(unread)
  expect state.book.entries.map(entry => entry.total.number) == [1]
}

test "a stopped caller that's withdrawn late takes nothing from the caller that resumed" {
  var state = idle(), tx = Tx.for_test()
  stopped = state.place(:cross(Plan {}))
  state.stop(edit tx)
  resumed = state.place(:resume)

  expect state.take_news(stopped) is [:stopped]
  state.withdraw(stopped)
  expect state.is_busy() and not state.has_news(resumed)
}

// Gives an order this many seconds before a STOP or a hang-up, and returns its news.
fn State.work_for(edit self, order: Order, seconds: Int, hangs_up: Bool = false) -> List<News> {
  var tx = Tx.for_test()
  id = @place(order)
  for _ in 0..seconds {
    if @is_busy() { @tick(edit tx) }
  }

  if not hangs_up { @stop(edit tx) }
  news = @take_news(id)
  @withdraw(id)
  news
}

fn soundings_in(news: [News]) -> List<Sounding> {
  news.filter_map(piece => if piece is :progress(sounding) { sounding } else { none })
}

const long_enough = 2_000

test "a crossing gives the same soundings and flow, whichever second it's stopped in" {
  hangs_up = each(false, true)
  order = Order.cross(Plan { first: 1, extra: 1 })
  var unstopped = idle()
  expected = unstopped.work_for(order, long_enough)

  for seconds in 0..unstopped.time {
    var state = idle()
    news = state.work_for(order, seconds, hangs_up) + state.work_for(:resume, long_enough)
    expect soundings_in(news) == soundings_in(expected)
    expect state.book.entries is [entry]
      and entry.total.flow == unstopped.book.entries[0].total.flow
  }
}

type FewSoundings = Int where 1 <= it <= 4
type Stint = Int where 0 <= it <= 300
type Place = Int where 0 <= it <= 60_000

// The crossing runs until it's stopped or its caller hangs up, and then a single sounding does.
data Pause { crossing_for: Stint, sounding_for: Stint, sounding_at: Place, hangs_up: Bool }

test "stops, hang-ups and single soundings change nothing of a crossing but its end" (
  first: FewSoundings,
  extra: FewSoundings,
  pauses: List<Pause>,
) {
  var unstopped = idle(), state = idle(), news = List<News>()
  var order = Order.cross(Plan { first, extra })
  expected = unstopped.work_for(order, long_enough)

  for pause in pauses {
    news.append(state.work_for(order, pause.crossing_for, pause.hangs_up))
    if news.last() is some(:gauged(_, _)) { break }

    _ = state.work_for(:sound(pause.sounding_at), pause.sounding_for, pause.hangs_up)
    expect state.book.entries.is_empty()
    order = :resume
  }

  if news.last() is not some(:gauged(_, _)) { news.append(state.work_for(order, long_enough)) }
  expect soundings_in(news) == soundings_in(expected)
  expect state.book.entries is [entry]
    and entry.total == Total { ..unstopped.book.entries[0].total, end: state.time - 1 }
  expect state.place(:resume) fails :nothing_stopped
}
