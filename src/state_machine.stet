// How the river and the machine move, a second at a time.
part of state

pub fn State.change_river(edit self, level: Level, duration: Seconds) {
  claim @cableway.river.heads_for(level, duration)
  claim if duration > 0 { @cableway.river.level == old @cableway.river.level }

  @cableway.change_river(level, duration)
  note_level(edit @job, edit @kept, @cableway.river.level)
}

// Lets one second pass. With nothing to do, the machine keeps the meter clear of the water.
pub fn State.tick(edit self, edit tx: Tx) {
  // A panic here would end the server for every caller.
  claim never panics except [out_of_seconds]
  claim @time == old @time + 1

  // The trolley moves only for the job, and only toward the place that it's sounding.
  claim if @cableway.position != old @cableway.position {
    @job is some(job)
      and destination(job.work) is some(to)
      and (to - @cableway.position).abs() < (to - old @cableway.position).abs()
  }

  // Time alone never stops a job, a sounding is from where the trolley is, and a total has the
  // times of its own crossing.
  claim if old @job is some(job) and @unread(job.order).size > (old self).unread(job.order).size {
    match @unread(job.order)[(old self).unread(job.order).size] {
      :progress(sounding) | :sounded(sounding) => sounding.position == @cableway.position
      :gauged(_, total) =>
        job.work is :crossing(crossing) and total.start == crossing.start and total.end == old @time
      :stopped => false
    }
  }

  // The book gains just the total that's queued for a caller, in the same second.
  claim if old @job is some(job)
      and @job is none
      and @unread(job.order).last() is some(:gauged(_, total)) {
    @book.has_gained(old @book.value, total)
  } else {
    @book == old @book
  }

  motion = @advance_job(edit tx) else :lift
  @cableway.tick(motion)
  note_level(edit @job, edit @kept, @cableway.river.level)
  @time = @time.checked_add(1) else out_of_seconds()
}

// At the fastest pace, that's after 80 million years.
fn out_of_seconds() -> never { panic("the clock has run out of seconds") }

fn State.advance_job(edit self, edit tx: Tx) -> Motion? {
  edit job = @job else return none
  readings = @cableway.readings()
  match edit job.work {
    :sounding(sounder) => match sounder.advance(readings) {
      :move(motion) => return motion
      :done(sounding) => @finish(edit tx, :sounded(sounding))
    }
    :crossing(crossing) => match crossing.advance(readings) {
      :move(motion) => return motion
      :sounded(sounding) => @tell(edit tx, :progress(sounding))
      :done(gauging) => {
        total = Total(gauging, @book.last_number + 1, crossing.start, @time)
        @finish(edit tx, :gauged(gauging, total))
        @book.edit_value(book => book.add(total))
      }
    }
  }

  none
}

fn State.finish(edit self, edit tx: Tx, take news: News) {
  @tell(edit tx, news)
  @job = none
}

spec fn destination(work: Work) -> Position? {
  match work {
    :sounding(sounder) => sounder.position
    :crossing(crossing) => crossing.sounder?.position
  }
}

// The banks stay put, and the machine moves only as a second passes, by no more than the trolley
// and the winch can in that time.
spec fn nothing_jumps(before: Cableway, after: Cableway, seconds: Int) -> Bool {
  0 <= seconds <= 1
    and after.river.width == before.river.width
    and (after.position - before.position).abs() <= 1_000 * seconds
    and (after.line - before.line).abs() <= 500 * seconds
}
