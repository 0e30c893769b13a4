// The state that all connections share, and the rules that all of its methods keep. Most methods
// are in its parts, each with the spec functions of its own subject.
part state_kept, state_machine, state_news, state_orders

import shared_state { SharedState, Table, Tx, Visitor }
import tasks
import ./book { Book }
import ./cableway { Cableway, Motion, travels_dry }
import ./crossing { Crossing, Plan }
import ./gauging { Gauging }
import ./river { River }
import ./sounding { Sounder, Sounding }
import ./total { GaugingNumber, Total }
import ./units { Level, Position, Seconds }

pub shared port Shared = SharedState<State>

// An order is what a caller asks for, and it gets an id once it's placed.
pub type Order = sound(Position) | cross(Plan) | resume
pub type OrderId = Int

// Work is the measuring itself, as far as it has got. It can outlast its order, since a `resume`
// takes up the work that a `cross` began.
type Work = sounding(Sounder) | crossing(Crossing)

// The job is the work that the machine is doing now, and the order that gets its news.
type Job { order: OrderId, work: Work }

pub type State {
  pub readonly cableway: Cableway,
  pub readonly time: Int = 0,  // simulated seconds since the server started
  pub readonly last_order: OrderId = 0,
  job: Job? = none,

  // A stopped crossing belongs to no order, so it outlasts its caller and anyone may resume it.
  kept: Crossing? = none,

  // News outlives its job, so a caller that reads slowly doesn't hold up the machine.
  news: Table<OrderId, List<News>> = Table(),

  // It's frozen so that each beat of the clock doesn't copy it.
  pub readonly book: Frozen<Book> = Frozen.of(Book()),
}
  // --- The machine (state_machine.stet) ---
  // The trolley never travels with the meter underwater, whatever the callers do.
  claim every method { travels_dry(old @cableway, @cableway) }
  claim every method { nothing_jumps(old @cableway, @cableway, @time - old @time) }

  // Orders come and go without touching the river, or a flood that's on its way.
  claim every pub method except [change_river, tick] { @cableway.river == old @cableway.river }

  // --- The job (state_orders.stet) ---

  claim if @job is some(job) and job.work is :sounding(sounder) {
    sounder.position <= @cableway.river.width
  }

  // Only `place` starts work, and from then on it's the same caller's work until it ends.
  claim every pub method except [place] {
    if @job is some(after) {
      old @job is some(before) and carries_on(before, after, @cableway.river.level)
    }
  }

  // Another caller can end my job only by stopping it.
  claim every pub method except [stop, withdraw, tick] {
    if old @job is not none { @job is not none }
  }

  // --- The kept crossing (state_kept.stet) ---

  // No crossing is kept while one is under way, so there's no copy that could finish it again.
  claim if crossing_of(@job) is not none { @kept is none }

  // Under way or kept, a crossing spans this river, and no change of level gets past it.
  claim if (crossing_of(@job) else @kept) is some(crossing) {
    crossing.width == @cableway.river.width and crossing.watch.latest == @cableway.river.level
  }

  // A kept one has nothing left of a sounding that was cut short.
  claim if @kept is some(kept) { kept.sounder is none }

  // However a crossing ends, it's kept unless it has entered the book. Only an order takes it away,
  // and meanwhile it just watches.
  claim every pub method except [place] {
    if old @kept is some(before) {
      @kept is some(after) and waits_on(before, after, @cableway.river.level)
    } else if crossing_of(old @job) is some(crossing)
        and @job is none
        and @book.last_number == old @book.last_number {
      @kept is some(kept) and keeps_whole(kept, crossing)
    } else {
      @kept is none
    }
  }

  // --- The news (state_news.stet) ---

  // The job's news has somewhere to go, and a new order's id is nobody else's.
  claim if @job is some(job) { @news.has(job.order) }
  claim every order: OrderId {
    if @news.has(order) { order <= @last_order }
  }

  // News goes only to the caller whose job it is, and tells just what that job did.
  claim every pub method except [place, withdraw, take_news] {
    every order: OrderId {
      if old @job is some(job) and job.order == order {
        is_told(job.work, @job, (old self).unread(order), @unread(order))
      } else {
        identical(@news.get(order), (old self).news.get(order))
      }
    }
  }

  // --- The book ---

  // Each finished crossing had an order of its own, so their numbers can't run out first.
  claim @book.last_number <= @last_order
  claim if @job is not none { @book.last_number < @last_order }

  // The book changes only when a crossing finishes, or a caller accepts or rejects a gauging.
  claim every pub method except [tick, mark] { @book == old @book }

fn State.visit_tables(edit self, edit visitor: Visitor) { @news.visit(edit visitor) }

pub fn new(take river: River) -> SharedState<State> {
  shared_state.new(State { cableway: Cableway(river) }, State.visit_tables)
}

// Makes a gauging used or unused. Returns false if the book doesn't hold it.
pub fn State.mark(edit self, number: GaugingNumber, is_used: Bool) -> Bool {
  claim result == (old @book).entries.any(entry => entry.total.number == number)
  claim @book.has_marked(old @book.value, number, is_used)

  // The machine, the river and every order go on as they were.
  claim identical(self, State { ..old self, book: @book })

  @book.edit_value(book => book.mark(number, is_used))
}
