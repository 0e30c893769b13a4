// How an order is refused or placed, and how its job is ended early.
part of state

pub type Refusal = shutdown | beyond_far_bank | behind_stop | busy | nothing_stopped

pub fn State.is_busy(self) -> Bool { @job is not none }

// Why an order can't be placed now, if it can't. The first reason that applies wins. An order is
// behind a stop if it was waiting on its connection when a STOP ended the one ahead of it.
pub fn State.refusal(
  self,
  order: Order,
  is_behind_stop: Bool = false,
  is_shutting_down: Bool = false,
) -> Refusal? {
  claim if is_behind_stop or is_shutting_down { result is not none }

  if is_shutting_down and not is_behind_stop { return :shutdown }
  if order is :sound(position) and position > @cableway.river.width { return :beyond_far_bank }
  if is_behind_stop { return :behind_stop }
  if @is_busy() { return :busy }
  if order is :resume and @kept is none { return :nothing_stopped }
  none
}

// Starts work on an order. The caller has to `withdraw` it in the end, however it went.
pub fn State.place(edit self, order: Order) -> OrderId fails Refusal {
  // An order never displaces another, and an idle machine is never called busy.
  claim if old @job is not none { fails and identical(@job, old @job) }
  claim if old @job is none { never fails :busy }
  claim if old @job is not none and order is :resume { fails :busy }
  claim if fails { identical(self, old self) }

  // An idle machine takes any order just as it's given, unless it's beyond the far bank or there's
  // nothing to resume.
  claim if old @job is none {
    if order is :sound(position) and position > @cableway.river.width {
      fails :beyond_far_bank
    } else if order is :resume and old @kept is none {
      fails :nothing_stopped
    } else {
      succeeds
    }
  }

  // A single sounding leaves a stopped crossing as it was.
  claim if order is :sound(_) { identical(@kept, old @kept) }

  // Its caller starts with no news, and nobody else's is touched.
  claim if succeeds { result > old @last_order and @unread(result).is_empty() }
  claim if succeeds { keeps_other_news(old self, self, result) }
  claim if succeeds {
    @job is some(job) and job.order == result and starts(job, order, old self)
  }

  if @refusal(order) is some(reason) { fail reason }

  work: Work = match order {
    :sound(position) => :sounding(Sounder(position))
    :cross(plan) => {
      @kept = none
      :crossing(Crossing(@cableway.river.width, @cableway.river.level, plan, start: @time))
    }
    :resume => :crossing(@kept.take() else never)
  }

  @last_order += 1
  @job = Job { order: @last_order, work }
  @news.put(@last_order, [])
  @last_order
}

// The job is just what was ordered: new work that starts now, or the crossing that was kept.
spec fn starts(job: Job, order: Order, before: State) -> Bool {
  match order {
    :sound(position) => job.work is :sounding(sounder) and identical(sounder, Sounder(position))
    :cross(plan) => job.work is :crossing(crossing)
      and crossing.plan == plan
      and crossing.start == before.time
      and crossing.watch.levels == [before.cableway.river.level]
      and crossing.soundings.is_empty()
    :resume =>
      before.kept is some(kept) and job.work is :crossing(crossing) and identical(crossing, kept)
  }
}

// The job keeps its caller and what was asked for.
spec fn carries_on(before: Job, after: Job, level: Level) -> Bool {
  after.order == before.order and match before.work {
    :sounding(was) => after.work is :sounding(now) and now.position == was.position
    :crossing(was) => after.work is :crossing(now) and is_same_crossing(was, now, level)
  }
}

// Drops an order's news, and ends its job if that's unfinished. An unfinished crossing is kept, to
// be resumed, just as after a STOP. It's safe to repeat.
pub fn State.withdraw(edit self, order: OrderId) {
  // A caller that leaves doesn't end someone else's order.
  claim if old @job is some(job) and job.order != order { identical(@job, old @job) }
  claim keeps_other_news(old self, self, order)

  // Nothing is left of its own.
  claim not @news.has(order)

  if @job?.order == order { @interrupt_job() }
  @news.remove(order)
}

// Ends the order that's under way, if there is one. A crossing is kept, to be resumed.
pub fn State.stop(edit self, edit tx: Tx) {
  claim @job is none
  claim if old @job is some(job) { @unread(job.order).last() is some(:stopped) }

  // A STOP that ends no crossing leaves what's kept just as it was.
  claim if crossing_of(old @job) is none { identical(@kept, old @kept) }

  @tell(edit tx, :stopped)
  @interrupt_job()
}
