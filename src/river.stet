// The made-up river: a bed between two upright banks, and the water that runs over it.
import random
import ./bounds
import ./math_bounds { known_between }
import ./units { Depth, Level, Position, Seconds, Width }

// The bed is made of this many straight pieces, all equally wide.
const bed_segments = 100

// No part of the bed is higher than this, so it's all under water at the lowest level.
const highest_bed = 3_600

type BedHeight = Int where 0 <= it <= highest_bed

// A steady rise or fall that's under way.
type Ramp { from: Level, to: Level, elapsed: Seconds, duration: Seconds } where elapsed < duration

pub type River {
  pub readonly width: Width,
  pub readonly level: Level,
  bed: List<BedHeight>,
  ramp: Ramp? = none,
} where bed.size == bed_segments + 1

// The same seed always gives the same bed.
pub fn River.new(seed: Int, width: Width, level: Level) -> River {
  River { width, level, bed: make_bed(seed) }
}

// Carves a main channel and a smaller one into a rough shelf.
fn make_bed(seed: Int) -> List<BedHeight> {
  var rng = random.new(seed)
  main_center = 0.25 + 0.5 * rng.float()
  main_spread = 0.1 + 0.1 * rng.float()
  side_center = if main_center < 0.5 { main_center + 0.4 } else { main_center - 0.4 }
  side_size = 0.2 + 0.4 * rng.float()

  var cuts = List<F64>()
  for point in 0..=bed_segments {
    across = F64(point) / F64(bed_segments)
    main = bell(across, main_center, main_spread)
    cuts.push(main + side_size * bell(across, side_center, 0.07) + 0.04 * rng.float())
  }

  deepest = cuts.max() else panic("the bed has points")
  cuts.map(cut => {
    height = F64(highest_bed) * (1.0 - cut / deepest)
    height.round().to_int(0, highest_bed) else panic("no cut is deeper than the deepest")
  })
}

fn bell(x: F64, center: F64, spread: F64) -> F64 { (-((x - center) / spread).powi(2)).exp() }

// The water will be at `level` after this many more seconds, and will then stay there.
pub spec fn River.heads_for(self, level: Level, seconds: Seconds) -> Bool {
  if @ramp is some(ramp) {
    ramp.to == level and ramp.duration - ramp.elapsed == seconds
  } else {
    @level == level and seconds == 0
  }
}

// Sends the water steadily from where it is to `level`, in place of any earlier change.
pub fn River.head_for(edit self, level: Level, duration: Seconds) {
  if duration == 0 {
    @level = level
    @ramp = none
  } else {
    @ramp = Ramp { from: @level, to: level, elapsed: 0, duration }
  }
}

// Lets one second pass.
pub fn River.tick(edit self) {
  ramp = @ramp else return
  elapsed = ramp.elapsed + 1
  @level = ramp.from + (ramp.to - ramp.from) * elapsed / ramp.duration
  @ramp = if elapsed < ramp.duration { Ramp { ..ramp, elapsed } } else { none }
}

pub fn River.depth_at(self, position: Position) -> Depth {
  require position <= @width
  claim bounds.least_depth <= result <= @level

  segment = min(position * bed_segments / @width, bed_segments - 1)
  along = position * bed_segments - segment * @width
  height = (@bed[segment] * (@width - along) + @bed[segment + 1] * along) / @width
  @level - height
}

// The speed in m/s averaged from the surface to the bed, by Manning's formula.
pub fn mean_speed(depth: Depth) -> F64 {
  claim if depth <= bounds.greatest_depth { 0.0 <= result <= bounds.greatest_speed }

  // The curve lies under its tangent at 8 m.
  meters = F64(depth) / 1000.0
  0.7 * known_between(meters.pow(2.0 / 3.0), 0.0, (meters + 4.0) / 3.0)
}

// The flow that a perfect gauging would find.
pub fn River.true_flow(self) -> Int {
  claim never panics

  slices = 2_000
  var sum = 0.0
  for slice in 0..slices {
    invariant 0.0 <= sum <= F64(slice) * 40_000.0

    depth = @depth_at(@width * (2 * slice + 1) / (2 * slices))
    sum += F64(depth) * mean_speed(depth)
  }

  flow = sum / F64(slices) * F64(@width) / 1000.0
  prove 0.0 <= flow <= 1e8
  prove 0.0 <= flow.round() <= 2e8
  flow.round().to_int() else panic("the flow is finite")
}
