// The state that all connections share: one cableway, the order that it's working on, a crossing
// that was stopped, the news that each caller has yet to be sent, and the book of gaugings.
import shared_state { SharedState, Table, Tx, Visitor }
import tasks
import ./book { Book }
import ./cableway { Cableway, Motion, travels_dry }
import ./crossing { Crossing, Plan }
import ./gauging { Gauging }
import ./river { River }
import ./sounding { Sounder, Sounding }
import ./total { GaugingNumber, Total }
import ./units { Level, Position, Seconds }

const news_added = tasks.Notify.new()

pub shared port Shared = SharedState<State>

pub type OrderId = Int
pub type Order = sound(Position) | cross(Plan) | resume
pub type Refusal = shutdown | beyond_far_bank | behind_stop | busy | nothing_stopped

// Each order ends with one piece of news, and only `progress` comes before that.
pub type News = progress(Sounding) | sounded(Sounding) | gauged(Gauging, Total) | stopped

type Work = sounding(Sounder) | crossing(Crossing)
type Job { order: OrderId, work: Work }

pub type State {
  pub readonly cableway: Cableway,
  pub readonly time: Int = 0,  // simulated seconds since the server started
  pub readonly last_order: OrderId = 0,
  job: Job? = none,

  // A stopped crossing belongs to no order, so it outlasts its caller and anyone may resume it.
  kept: Crossing? = none,

  // News outlives its job, so a caller that reads slowly doesn't hold up the machine.
  news: Table<OrderId, List<News>> = Table(),

  // It's frozen so that each beat of the clock doesn't copy it.
  pub readonly book: Frozen<Book> = Frozen.of(Book()),
}
  claim if @job is some(job) and job.work is :sounding(sounder) {
    sounder.position <= @cableway.river.width
  }

  // The job's news has somewhere to go, and a new order's id is nobody else's.
  claim if @job is some(job) { @news.has(job.order) }
  claim every order: OrderId {
    if @news.has(order) { order <= @last_order }
  }

  // Each finished crossing had an order of its own, so their numbers can't run out first.
  claim @book.last_number <= @last_order
  claim if @job is not none { @book.last_number < @last_order }

  // No crossing is kept while one is under way, so there's no copy that could finish it again.
  claim if crossing_of(@job) is not none { @kept is none }

  // Whether it's under way or kept, a crossing spans this river, and no change of level gets past
  // it.
  claim if (crossing_of(@job) else @kept) is some(crossing) {
    crossing.width == @cableway.river.width and crossing.watch.latest == @cableway.river.level
  }

  // A kept one has nothing left of a sounding that was cut short.
  claim if @kept is some(kept) { kept.sounder is none }

  // The trolley never travels with the meter underwater, whatever the callers do.
  claim every method { travels_dry(old @cableway, @cableway) }

  // Nothing jumps. The banks stay put, and the machine moves only as a second passes, by no more
  // than the trolley and the winch can in that time.
  claim every method {
    seconds = @time - old @time
    0 <= seconds <= 1
      and @cableway.river.width == old @cableway.river.width
      and (@cableway.position - old @cableway.position).abs() <= 1_000 * seconds
      and (@cableway.line - old @cableway.line).abs() <= 500 * seconds
  }

  // Orders come and go without touching the river, or a flood that's on its way.
  claim every pub method except [change_river, tick] { @cableway.river == old @cableway.river }

  // Only `place` starts work, and from then on it's the same caller's work until it ends.
  claim every pub method except [place] {
    if @job is some(after) {
      old @job is some(before) and carries_on(before, after, @cableway.river.level)
    }
  }

  // However a crossing ends, it's kept unless it has entered the book. Only an order takes it away,
  // and meanwhile it just watches.
  claim every pub method except [place] {
    if old @kept is some(before) {
      @kept is some(after) and waits_on(before, after, @cableway.river.level)
    } else if crossing_of(old @job) is some(crossing)
        and @job is none
        and @book.last_number == old @book.last_number {
      @kept is some(kept) and keeps_whole(kept, crossing)
    } else {
      @kept is none
    }
  }

  // Another caller can end my job only by stopping it.
  claim every pub method except [stop, withdraw, tick] {
    if old @job is not none { @job is not none }
  }

  // News goes only to the caller whose job it is, and tells just what that job did.
  claim every pub method except [place, withdraw, take_news] {
    every order: OrderId {
      if old @job is some(job) and job.order == order {
        is_told(job.work, @job, (old self).unread(order), @unread(order))
      } else {
        identical(@news.get(order), (old self).news.get(order))
      }
    }
  }

  // The book changes only when a crossing finishes, or a caller accepts or rejects a gauging.
  claim every pub method except [tick, mark] { @book == old @book }

// The news that a caller has yet to be sent.
spec fn State.unread(self, order: OrderId) -> [News] { @news.get(order) else [] }

// The job that was doing `work` is now `job`, and its caller's news has gone from `was` to `now`.
// One piece is added if it took a sounding or ended, and otherwise none.
spec fn is_told(work: Work, job: Job?, was: [News], now: [News]) -> Bool {
  if identical(now, was) {
    job is some(going) and taken(going.work) == taken(work)
  } else {
    now.size == was.size + 1 and identical(now[..was.size], was) and match now[was.size] {
      :progress(sounding) => job is some(going)
        and is_permutation(taken(going.work), taken(work) + [sounding])
        and work is :crossing(crossing)
        and crossing.sounder is some(sounder)
        and sounder.ends_in(sounding)
      :sounded(sounding) => job is none and work is :sounding(sounder) and sounder.ends_in(sounding)
      :gauged(gauging, total) => job is none
        and work is :crossing(crossing)
        and crossing.ends_in(gauging)
        and total.sums_up(gauging)
      :stopped => job is none
    }
  }
}

spec fn taken(work: Work) -> [Sounding] {
  if work is :crossing(crossing) { crossing.soundings } else { [] }
}

// The job is just what was ordered: new work that starts now, or the crossing that was kept.
spec fn starts(job: Job, order: Order, before: State) -> Bool {
  match order {
    :sound(position) => job.work is :sounding(sounder) and identical(sounder, Sounder(position))
    :cross(plan) => job.work is :crossing(crossing)
      and crossing.plan == plan
      and crossing.start == before.time
      and crossing.watch.levels == [before.cableway.river.level]
      and crossing.soundings.is_empty()
    :resume =>
      before.kept is some(kept) and job.work is :crossing(crossing) and identical(crossing, kept)
  }
}

// The job keeps its caller and what was asked for.
spec fn carries_on(before: Job, after: Job, level: Level) -> Bool {
  after.order == before.order and match before.work {
    :sounding(was) => after.work is :sounding(now) and now.position == was.position
    :crossing(was) => after.work is :crossing(now) and is_same_crossing(was, now, level)
  }
}

spec fn crossing_of(job: Job?) -> Crossing? {
  if job is some(Job { work: :crossing(crossing), .. }) { crossing } else { none }
}

// It has lost only the sounding that was under way.
spec fn keeps_whole(kept: Crossing, crossing: Crossing) -> Bool {
  kept.start == crossing.start
    and kept.plan == crossing.plan
    and identical(kept.watch, crossing.watch)
    and kept.soundings == crossing.soundings
}

spec fn waits_on(before: Crossing, after: Crossing, level: Level) -> Bool {
  is_same_crossing(before, after, level) and after.soundings == before.soundings
}

// It keeps its start and its plan, and it forgets no level and invents none.
spec fn is_same_crossing(was: Crossing, now: Crossing, level: Level) -> Bool {
  now.start == was.start
    and now.plan == was.plan
    and (now.watch.levels == was.watch.levels or now.watch.levels == was.watch.levels + [level])
}

spec fn destination(work: Work) -> Position? {
  match work {
    :sounding(sounder) => sounder.position
    :crossing(crossing) => crossing.sounder?.position
  }
}

spec fn keeps_other_news(before: State, after: State, order: OrderId) -> Bool {
  every other: OrderId {
    other == order or identical(after.news.get(other), before.news.get(other))
  }
}

fn State.visit_tables(edit self, edit visitor: Visitor) { @news.visit(edit visitor) }

pub fn new(take river: River) -> SharedState<State> {
  shared_state.new(State { cableway: Cableway(river) }, State.visit_tables)
}

pub fn State.is_busy(self) -> Bool { @job is not none }

pub fn State.change_river(edit self, level: Level, duration: Seconds) {
  claim @cableway.river.heads_for(level, duration)
  claim if duration > 0 { @cableway.river.level == old @cableway.river.level }

  @cableway.change_river(level, duration)
  note_level(edit @job, edit @kept, @cableway.river.level)
}

// A crossing lasts from its CROSS to its total, so it watches the river even while it's stopped.
fn note_level(edit job: Job?, edit kept: Crossing?, level: Level) {
  if edit job is some(Job { work: :crossing(crossing), .. }) { crossing.note_level(level) }
  if edit kept is some(crossing) { crossing.note_level(level) }
}

// Why an order can't be placed now, if it can't. The first reason that applies wins. An order is
// behind a stop if it was waiting on its connection when a STOP ended the one ahead of it.
pub fn State.refusal(
  self,
  order: Order,
  is_behind_stop: Bool = false,
  is_shutting_down: Bool = false,
) -> Refusal? {
  claim if is_behind_stop or is_shutting_down { result is not none }

  if is_shutting_down and not is_behind_stop { return :shutdown }
  if order is :sound(position) and position > @cableway.river.width { return :beyond_far_bank }
  if is_behind_stop { return :behind_stop }
  if @is_busy() { return :busy }
  if order is :resume and @kept is none { return :nothing_stopped }
  none
}

// Starts work on an order. The caller has to `withdraw` it in the end, however it went.
pub fn State.place(edit self, order: Order) -> OrderId fails Refusal {
  // An order never displaces another, and an idle machine is never called busy.
  claim if old @job is not none { fails and identical(@job, old @job) }
  claim if old @job is none { never fails :busy }
  claim if old @job is not none and order is :resume { fails :busy }
  claim if fails { identical(self, old self) }

  // An idle machine takes any order just as it's given, unless it's beyond the far bank or there's
  // nothing to resume.
  claim if old @job is none {
    if order is :sound(position) and position > @cableway.river.width {
      fails :beyond_far_bank
    } else if order is :resume and old @kept is none {
      fails :nothing_stopped
    } else {
      succeeds
    }
  }

  // A single sounding leaves a stopped crossing as it was.
  claim if order is :sound(_) { identical(@kept, old @kept) }

  // Its caller starts with no news, and nobody else's is touched.
  claim if succeeds { result > old @last_order and @unread(result).is_empty() }
  claim if succeeds { keeps_other_news(old self, self, result) }
  claim if succeeds {
    @job is some(job) and job.order == result and starts(job, order, old self)
  }

  if @refusal(order) is some(reason) { fail reason }

  work: Work = match order {
    :sound(position) => :sounding(Sounder(position))
    :cross(plan) => {
      @kept = none
      :crossing(Crossing(@cableway.river.width, @cableway.river.level, plan, start: @time))
    }
    :resume => :crossing(@kept.take() else never)
  }

  @last_order += 1
  @job = Job { order: @last_order, work }
  @news.put(@last_order, [])
  @last_order
}

// Forgets an order, and stops it if it's unfinished. It's safe to repeat.
pub fn State.withdraw(edit self, order: OrderId) {
  // A caller that leaves doesn't end someone else's order.
  claim if old @job is some(job) and job.order != order { identical(@job, old @job) }
  claim keeps_other_news(old self, self, order)

  // Nothing is left of its own.
  claim not @news.has(order)

  if @job?.order == order { @interrupt_job() }
  @news.remove(order)
}

// Ends the order that's under way, if there is one. A crossing is kept, to be resumed.
pub fn State.stop(edit self, edit tx: Tx) {
  claim @job is none
  claim if old @job is some(job) { @unread(job.order).last() is some(:stopped) }

  // A STOP that ends no crossing leaves what's kept just as it was.
  claim if crossing_of(old @job) is none { identical(@kept, old @kept) }

  @tell(edit tx, :stopped)
  @interrupt_job()
}

// Frees the machine before its job is done, and keeps the job if it's a crossing.
fn State.interrupt_job(edit self) {
  var job = @job.take() else return
  if edit job.work is :crossing(crossing) {
    crossing.interrupt()
    @kept = crossing
  }
}

// Makes a gauging used or unused. Returns false if the book doesn't hold it.
pub fn State.mark(edit self, number: GaugingNumber, is_used: Bool) -> Bool {
  claim result == (old @book).entries.any(entry => entry.total.number == number)
  claim @book.has_marked(old @book.value, number, is_used)

  // The machine, the river and every order go on as they were.
  claim identical(self, State { ..old self, book: @book })

  @book.edit_value(book => book.mark(number, is_used))
}

// Lets one second pass. With nothing to do, the machine keeps the meter clear of the water.
pub fn State.tick(edit self, edit tx: Tx) {
  // A panic here would end the server for every caller.
  claim never panics except [out_of_seconds]
  claim @time == old @time + 1

  // The trolley moves only for the job, and only toward the place that it's sounding.
  claim if @cableway.position != old @cableway.position {
    @job is some(job)
      and destination(job.work) is some(to)
      and (to - @cableway.position).abs() < (to - old @cableway.position).abs()
  }

  // Time alone never stops a job, a sounding is from where the trolley is, and a total has the
  // times of its own crossing.
  claim if old @job is some(job) and @unread(job.order).size > (old self).unread(job.order).size {
    match @unread(job.order)[(old self).unread(job.order).size] {
      :progress(sounding) | :sounded(sounding) => sounding.position == @cableway.position
      :gauged(_, total) =>
        job.work is :crossing(crossing) and total.start == crossing.start and total.end == old @time
      :stopped => false
    }
  }

  // The book gains just the total that's queued for a caller, in the same second.
  claim if old @job is some(job)
      and @job is none
      and @unread(job.order).last() is some(:gauged(_, total)) {
    @book.has_gained(old @book.value, total)
  } else {
    @book == old @book
  }

  motion = @advance_job(edit tx) else :lift
  @cableway.tick(motion)
  note_level(edit @job, edit @kept, @cableway.river.level)
  @time = @time.checked_add(1) else out_of_seconds()
}

// At the fastest pace, that's after 80 million years.
fn out_of_seconds() -> never { panic("the clock has run out of seconds") }

fn State.advance_job(edit self, edit tx: Tx) -> Motion? {
  edit job = @job else return none
  readings = @cableway.readings()
  match edit job.work {
    :sounding(sounder) => match sounder.advance(readings) {
      :move(motion) => return motion
      :done(sounding) => @finish(edit tx, :sounded(sounding))
    }
    :crossing(crossing) => match crossing.advance(readings) {
      :move(motion) => return motion
      :sounded(sounding) => @tell(edit tx, :progress(sounding))
      :done(gauging) => {
        total = Total(gauging, @book.last_number + 1, crossing.start, @time)
        @finish(edit tx, :gauged(gauging, total))
        @book.edit_value(book => book.add(total))
      }
    }
  }

  none
}

fn State.finish(edit self, edit tx: Tx, take news: News) {
  @tell(edit tx, news)
  @job = none
}

fn State.tell(edit self, edit tx: Tx, take news: News) {
  order = @job?.order else return
  @news.at_to_edit(order).push(news)
  tx.wake_all(news_for(order))
}

pub fn news_for(order: OrderId) -> tasks.Notify { news_added.derive(order) }

pub fn State.has_news(self, order: OrderId) -> Bool { not @news.at(order).is_empty() }

pub fn State.take_news(edit self, order: OrderId) -> List<News> {
  // A caller gets all of its own news, in order and once, and nothing else changes.
  claim identical(result[..], (old self).unread(order)) and @unread(order).is_empty()
  claim keeps_other_news(old self, self, order) and identical(@job, old @job)

  replace(edit @news.at_to_edit(order), [])
}
