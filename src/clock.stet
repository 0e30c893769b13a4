// Runs the simulation against the real clock.
import shared_state
import tasks
import ./state { Shared }

// How many simulated seconds pass in a real one.
pub type Pace = Int where 1 <= it <= 3_600

const beats_per_second = 50

// Runs until it's canceled. After a delay it catches up a beat at a time, so callers still get
// turns.
pub fn run(pace: Pace) {
  var next_beat = Clock.monotonic(), owed = 0  // in fractions of a simulated second
  loop {
    next_beat += 1s / beats_per_second
    if tasks.sleep(next_beat - Clock.monotonic()) is not :woke { return }

    owed += pace
    seconds = owed / beats_per_second
    owed %= beats_per_second
    if seconds == 0 { continue }

    shared_state.change(Shared, (state, tx) => {
      for _ in 0..seconds { state.tick(edit tx) }
    })
  }
}
