// How a crossing is kept when its job ends early, and what it does until it's resumed.
part of state

// Frees the machine before its job is done, and keeps the job if it's a crossing.
fn State.interrupt_job(edit self) {
  var job = @job.take() else return
  if edit job.work is :crossing(crossing) {
    crossing.interrupt()
    @kept = crossing
  }
}

// A crossing lasts from its CROSS to its total, so it watches the river even while it's stopped.
fn note_level(edit job: Job?, edit kept: Crossing?, level: Level) {
  if edit job is some(Job { work: :crossing(crossing), .. }) { crossing.note_level(level) }
  if edit kept is some(crossing) { crossing.note_level(level) }
}

spec fn crossing_of(job: Job?) -> Crossing? {
  if job is some(Job { work: :crossing(crossing), .. }) { crossing } else { none }
}

// It has lost only the sounding that was under way.
spec fn keeps_whole(kept: Crossing, crossing: Crossing) -> Bool {
  kept.start == crossing.start
    and kept.plan == crossing.plan
    and identical(kept.watch, crossing.watch)
    and kept.soundings == crossing.soundings
}

spec fn waits_on(before: Crossing, after: Crossing, level: Level) -> Bool {
  is_same_crossing(before, after, level) and after.soundings == before.soundings
}

// It keeps its start and its plan, and it forgets no level and invents none.
spec fn is_same_crossing(was: Crossing, now: Crossing, level: Level) -> Bool {
  now.start == was.start
    and now.plan == was.plan
    and (now.watch.levels == was.watch.levels or now.watch.levels == was.watch.levels + [level])
}
