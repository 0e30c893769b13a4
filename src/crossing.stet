// Takes a full crossing: a row of soundings from bank to bank, while watching the river's level.
import ./cableway { Motion, Readings }
import ./gauging { Gauging, Limits }
import ./rise { Rise }
import ./sounding { Sounder, Sounding }
import ./units { Level, Position, Width }

pub type SoundingCount = Int where 1 <= it <= 500
pub type ExtraCount = Int where 0 <= it <= 500

// The machine takes `first` evenly spaced soundings, and then up to `extra` more where they're
// needed.
pub data Plan { first: SoundingCount = 20, extra: ExtraCount = 30, limits: Limits = Limits {} }

pub type Crossing {
  pub readonly width: Width,
  pub readonly plan: Plan,
  pub readonly rise: Rise,
  soundings: List<Sounding> = [],  // from the left bank to the right
  sounder: Sounder? = none,
}

pub type Step = move(Motion) | sounded(Sounding) | done(Gauging)

pub fn Crossing.new(width: Width, level: Level, plan: Plan) -> Crossing {
  Crossing { width, plan, rise: Rise(level) }
}

pub fn Crossing.note_level(edit self, level: Level) { @rise.note(level) }

// Decides what to do in the next second.
pub fn Crossing.advance(edit self, readings: Readings) -> Step {
  // The verdict goes by the whole river, the caller's limits, and every level that was noted.
  claim @width == old @width and @plan == old @plan and identical(@rise, old @rise)
  claim if result is :done(gauging) {
    gauging.width == @width and gauging.limits == @plan.limits and identical(gauging.rise, @rise)
  }

  // It stops with too large a share only if it may add no more, or a strip has no room for one.
  claim if result is :done(gauging) and gauging.doubts().has(:share) {
    gauging.strips.size >= @plan.first + @plan.extra or any strip in gauging.strips {
      strip.flow * 100_000 > @plan.limits.share * gauging.flow and strip.to - strip.from < 3
    }
  }

  if @sounder is none {
    @sounder = @next_position().map(position => Sounder(position))
  }

  edit sounder = @sounder else return :done(@gauging())
  match sounder.advance(readings) {
    :move(motion) => :move(motion)
    :done(sounding) => {
      @sounder = none
      @soundings.insert(
        @soundings.partition_point(other => other.position < sounding.position),
        sounding,
      )
      :sounded(sounding)
    }
  }
}

fn Crossing.gauging(self) -> Gauging { Gauging(@soundings, @width, @rise, @plan.limits) }

fn Crossing.next_position(self) -> Position? {
  taken = @soundings.size
  if taken < @plan.first { return @width * (2 * taken + 1) / (2 * @plan.first) }
  if taken < @plan.first + @plan.extra { @gauging().place_to_add() } else { none }
}
