// The result of a crossing: its strips, their total flow, and whether it can be trusted.
import ./level_watch { LevelWatch }
import ./sounding { Sounding }
import ./strips { Strip, are_in_order, covers, divide, has_right_flow, meet_halfway }
import ./units { Level, Position, TotalFlow, Width, is_rounded, rounded }

// Shares are in thousandths of a percent.
const whole = 100_000

pub type ShareLimit = Int where 1_000 <= it <= whole
pub type ChangeLimit = Int where 0 <= it <= 6_000

// The most that one strip may carry, and that the river may rise or fall. Reaching a limit is
// allowed.
pub data Limits { share: ShareLimit = 10_000, rise: ChangeLimit = 150, fall: ChangeLimit = 150 }

pub type Doubt = rise | fall | share

pub type Gauging {
  pub readonly width: Width,
  pub readonly limits: Limits,
  pub readonly watch: LevelWatch,
  pub readonly strips: List<Strip>,
  pub readonly flow: TotalFlow,
}
  claim covers(@strips, @width) and meet_halfway(@strips)
  claim every strip in @strips { has_right_flow(strip) }
  claim @flow == @strips.sum(strip => strip.flow)

pub fn Gauging.new(
  soundings: [Sounding],
  width: Width,
  take watch: LevelWatch,
  limits: Limits,
) -> Gauging {
  require 0 < soundings.size <= 1_000 and are_in_order(soundings, width)
  claim result.width == width and result.limits == limits and identical(result.watch, watch)
  claim result.is_made_of(soundings)

  strips = divide(soundings, width)
  flow = strips.sum(strip => strip.flow)
  Gauging { width, limits, watch, strips, flow }
}

// There's one strip for each of these soundings, and no other.
pub spec fn Gauging.is_made_of(self, soundings: [Sounding]) -> Bool {
  @strips.size == soundings.size and every i, strip in @strips { strip.sounding == soundings[i] }
}

// It's rounded up, so the share that a caller sees is over the limit just when the exact one is.
pub fn Gauging.share(self, strip: Strip) -> Int {
  claim if @flow > 0 {
    (result - 1) * @flow < strip.flow * 100_000 <= result * @flow
  }

  claim if @flow == 0 { result == 0 }

  if @flow == 0 { 0 } else { (strip.flow * whole).ceil_div(@flow) }
}

// The level that the flow belongs to: each sounding's level counts as much as its strip carries.
pub fn Gauging.mean_level(self) -> Level {
  claim if @flow == 0 { result == @watch.first }
  claim if @flow > 0 {
    is_rounded(result, @strips.sum(strip => strip.flow * strip.sounding.bottom.level), @flow)
  }

  if @flow == 0 { return @watch.first }

  proof weighted_levels_are_in_range(@strips)
  rounded(@strips.sum(strip => strip.flow * strip.sounding.bottom.level), @flow)
}

proof fn weighted_levels_are_in_range(strips: [Strip]) {
  spec flow = strips.sum(strip => strip.flow)
  spec weighted = strips.sum(strip => strip.flow * strip.sounding.bottom.level)
  claim 4_000 * flow <= weighted <= 10_000 * flow
}

// The gauging is doubtful unless this is empty.
pub fn Gauging.doubts(self) -> List<Doubt> {
  claim result.has(:rise) == (@watch.rise > @limits.rise)
  claim result.has(:fall) == (@watch.fall > @limits.fall)
  claim result.has(:share) == any strip in @strips { strip.flow * 100_000 > @limits.share * @flow }

  // Nobody is told to trust a crossing that ended with the river too far from where it began.
  claim if result.is_empty() { @watch.latest - @watch.first <= @limits.rise }
  claim if result.is_empty() { @watch.first - @watch.latest <= @limits.fall }

  var doubts = List<Doubt>()
  if @watch.rise > @limits.rise { doubts.push(:rise) }
  if @watch.fall > @limits.fall { doubts.push(:fall) }
  if @strips.any(strip => @share(strip) > @limits.share) { doubts.push(:share) }
  doubts
}

// Where too much water is unmeasured: in the strip with the most flow, if its share is too large.
pub fn Gauging.place_to_add(self) -> Position? {
  claim if result is some(place) {
    0 < place < @width and @strips.all(strip => strip.sounding.position != place)
  }

  claim if result is some(place) { is_overloaded_at(@strips, @limits.share, place) }
  claim if result is none { @is_as_fine_as_can_be() }

  heaviest = try @strips.max_by(strip => strip.flow)

  // This keeps the proof quick: each sounding is beyond all the strips that come before its own.
  prove every j in 0..@strips.size {
    every i in 0..j {
      @strips[i].to <= @strips[j].from
        and @strips[i].sounding.position < @strips[j].sounding.position
    }
  }

  if @share(heaviest) > @limits.share { heaviest.place_to_split(@width) } else { none }
}

// The place is in a strip that carries too large a share, or on its edge.
pub spec fn is_overloaded_at(strips: [Strip], limit: ShareLimit, place: Int) -> Bool {
  flow = strips.sum(strip => strip.flow)
  strips.any(strip => strip.from <= place <= strip.to and strip.flow * 100_000 > limit * flow)
}

// No strip carries too large a share, or else one that does has no room for another sounding.
pub spec fn Gauging.is_as_fine_as_can_be(self) -> Bool {
  @strips.all(strip => strip.flow * 100_000 <= @limits.share * @flow)
    or @strips.any(
      strip => strip.flow * 100_000 > @limits.share * @flow and strip.to - strip.from < 3
    )
}
