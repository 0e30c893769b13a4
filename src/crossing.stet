// Takes a full crossing: a row of soundings from bank to bank, while watching the river's level.
import ./cableway { Motion, Readings }
import ./gauging { Gauging, Limits, is_overloaded_at }
import ./level_watch { LevelWatch }
import ./sounding { Sounder, Sounding }
import ./strips { are_in_order, divide }
import ./units { Level, Position, Width }

pub type SoundingCount = Int where 1 <= it <= 500
pub type ExtraCount = Int where 0 <= it <= 500

// The machine takes `first` evenly spaced soundings, and then up to `extra` more where they're
// needed.
pub data Plan { first: SoundingCount = 20, extra: ExtraCount = 30, limits: Limits = Limits {} }

pub type Crossing {
  pub readonly width: Width,
  pub readonly plan: Plan,
  pub readonly start: Int,  // when its CROSS was ordered, in simulated seconds
  pub readonly watch: LevelWatch,
  pub readonly soundings: List<Sounding> = [],  // from the left bank to the right
  pub readonly sounder: Sounder? = none,
}
  claim are_in_order(@soundings, @width) and @soundings.size <= @plan.first + @plan.extra

  // The first soundings go from left to right, and no place is ever sounded twice.
  claim if @soundings.size < @plan.first {
    @soundings.all(taken => taken.position < first_position(@width, @plan, @soundings.size))
  }
  claim if @sounder is some(sounder) { may_sound(@soundings, @width, @plan, sounder.position) }

  // After those, it sounds only where too much water is unmeasured, by the caller's own limit.
  claim if @sounder is some(sounder) and @soundings.size >= @plan.first {
    is_overloaded_at(divide(@soundings, @width), @plan.limits.share, sounder.position)
  }

spec fn may_sound(soundings: [Sounding], width: Width, plan: Plan, position: Int) -> Bool {
  0 < position < width
    and soundings.size < plan.first + plan.extra
    and soundings.all(taken => taken.position != position)
    and if soundings.size < plan.first { position == first_position(width, plan, soundings.size) }
}

pub type Step = move(Motion) | sounded(Sounding) | done(Gauging)

pub fn Crossing.new(width: Width, level: Level, plan: Plan, start: Int) -> Crossing {
  claim result.width == width and result.plan == plan and result.watch.levels == [level]
  claim result.start == start and result.soundings.is_empty()

  Crossing { width, plan, start, watch: LevelWatch(level) }
}

pub fn Crossing.note_level(edit self, level: Level) {
  claim @watch.levels == old @watch.levels + [level]
  claim identical(self, Crossing { ..old self, watch: @watch })

  @watch.note(level)
}

// Gives up the sounding that's under way, if any, so that it's taken afresh.
pub fn Crossing.interrupt(edit self) { @sounder = none }

// The gauging goes by the whole river, the caller's limits, every level that was noted, and just
// the soundings that were taken. Those include all the first ones, and leave too large a share only
// if no more may be added, or a strip has no room for one.
pub spec fn Crossing.ends_in(self, gauging: Gauging) -> Bool {
  gauging.width == @width
    and gauging.limits == @plan.limits
    and identical(gauging.watch, @watch)
    and gauging.is_made_of(@soundings)
    and @plan.first <= gauging.strips.size <= @plan.first + @plan.extra
    and (gauging.strips.size == @plan.first + @plan.extra or gauging.is_as_fine_as_can_be())
}

// Decides what to do in the next second.
pub fn Crossing.advance(edit self, readings: Readings) -> Step {
  proved require readings.are_possible()
  claim @width == old @width and @plan == old @plan and @start == old @start
  claim identical(@watch, old @watch)
  claim if result is :done(gauging) { (old self).ends_in(gauging) }

  // It keeps just the soundings that it reports.
  claim match result {
    :sounded(sounding) => is_permutation(@soundings, old @soundings + [sounding])
    :move(_) | :done(_) => @soundings == old @soundings
  }

  claim if result is :move(:travel(to)) { to <= @width and @sounder?.position == to }
  claim if result is :sounded(sounding) {
    sounding.position == readings.position and old @sounder is some(was) and was.ends_in(sounding)
  }

  if @sounder is none {
    @sounder = @next_position().map(position => Sounder(position))
  }

  edit sounder = @sounder else return :done(@gauging())
  match sounder.advance(readings) {
    :move(motion) => :move(motion)
    :done(sounding) => {
      @sounder = none
      @soundings.insert(
        @soundings.partition_point(other => other.position < sounding.position),
        sounding,
      )
      :sounded(sounding)
    }
  }
}

fn Crossing.gauging(self) -> Gauging {
  require not @soundings.is_empty()

  Gauging(@soundings, @width, @watch, @plan.limits)
}

fn Crossing.next_position(self) -> Position? {
  claim if result is some(position) { may_sound(@soundings, @width, @plan, position) }

  taken = @soundings.size
  if taken < @plan.first { return first_position(@width, @plan, taken) }
  if taken < @plan.first + @plan.extra { @gauging().place_to_add() } else { none }
}

// The middle of one of `plan.first` equal strips.
fn first_position(width: Width, plan: Plan, index: Int) -> Position {
  require 0 <= index < plan.first

  // No part of the river is left out.
  claim index * width < result * plan.first < (index + 1) * width

  width * (2 * index + 1) / (2 * plan.first)
}
