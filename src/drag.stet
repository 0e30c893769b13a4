// How the current really bends the line. The machine can't see this, only the line's length and its
// angle at the trolley.
//
// The current pushes evenly along the wet part, and the streamlined weight pulls straight down. So
// the line is a parabola below the surface, and straight above it.
import ./bounds { gentle, worst }
import ./math_bounds { known_between }
import ./river { mean_speed }
import ./units { Angle, Depth, Line, Speed }

// The push on 1 m of 3 mm line at 1 m/s, as a fraction of the pull of a 45 kg weight.
const drag_factor = 0.00475

// One place on the river: `air` is the height of the cable above the water.
pub data Vertical { air: Depth, depth: Depth }
  where bounds.least_depth <= depth <= bounds.greatest_depth and air + depth <= bounds.greatest_drop

// The tangent of the line's angle above the water, with the meter `sunk` below the surface.
fn Vertical.slope(self, sunk: Depth) -> F64 {
  require sunk <= @depth
  claim 0.0 <= result <= worst.slope
  claim if sunk <= gentle.depth { result <= gentle.slope }

  drag_factor * mean_speed(@depth).powi(2) * F64(sunk) / 1000.0
}

pub fn Vertical.angle(self, sunk: Depth) -> Angle {
  require sunk <= @depth
  claim never panics
  claim result <= worst.angle and if sunk <= gentle.depth { result <= gentle.angle }

  slope = @slope(sunk)
  radians = known_between(slope.atan(), 0.0, slope)
  prove 0.0 <= radians <= worst.slope
  prove 0.0 <= radians.to_degrees() * 1000.0 <= 29_500.0
  prove 0.0 <= (radians.to_degrees() * 1000.0).round() <= F64(worst.angle)
  (radians.to_degrees() * 1000.0).round().to_int(0, 90_000)
    else panic("a slope is finite and not negative")
}

// How much line it takes to put the meter `sunk` below the surface.
pub fn Vertical.line_for(self, sunk: Depth) -> Line {
  require sunk <= @depth
  claim never panics
  claim @air + sunk <= result <= bounds.longest_line

  slope = @slope(sunk)
  secant = (1.0 + slope * slope).sqrt()
  wet_stretch = if slope == 0.0 {
    1.0
  } else {
    (secant + known_between(slope.asinh() / slope, 1.0 / secant, 1.0)) / 2.0
  }

  prove 1.0 <= secant <= bounds.greatest_stretch
  prove 0.999_999 <= wet_stretch <= bounds.greatest_stretch
  extra = F64(@air) * (secant - 1.0) + F64(sunk) * (wet_stretch - 1.0)
  prove -0.1 <= extra <= 1_550.0
  prove -0.5 <= extra.round() <= F64(bounds.most_extra_line)
  @air
    + sunk
    + (extra.round().to_int(0, bounds.most_extra_line)
      else panic("drag takes only so much extra line"))
}

// How far below the surface the meter is, which is 0 in the air, with this much line out.
pub fn Vertical.sunk_with(self, line: Line) -> Depth {
  claim never panics
  claim result <= @depth

  var low: Depth = 0, high: Depth = @depth
  while low < high {
    middle = (low + high + 1) / 2
    if @line_for(middle) <= line { low = middle } else { high = middle - 1 }
  }

  low
}

// The water's speed in mm/s, `sunk` below the surface. It follows the one-sixth power law.
pub fn Vertical.speed(self, sunk: Depth) -> Speed {
  require sunk <= @depth
  claim never panics

  height = F64(@depth - sunk) / F64(@depth)
  profile = known_between(height.pow(1.0 / 6.0), 0.0, 1.0)
  speed = mean_speed(@depth) * 7.0 / 6.0 * profile * 1000.0
  prove 0.0 <= speed <= 4_000.0
  prove 0.0 <= speed.round() <= 4_001.0
  speed.round().to_int(0, 10_000) else panic("the meter is between the bed and the surface")
}
