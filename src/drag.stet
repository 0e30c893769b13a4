// How the current really bends the line. The machine can't see this, only the line's length and its
// angle at the trolley.
//
// The current pushes evenly along the wet part, and the streamlined weight pulls straight down. So
// the line is a parabola below the surface, and straight above it.
import ./river { mean_speed }
import ./units { Angle, Depth, Line, Speed }

// The push on 1 m of 3 mm line at 1 m/s, as a fraction of the pull of a 45 kg weight.
const drag_factor = 0.00475

// One place on the river: `air` is the height of the cable above the water.
pub data Vertical { air: Depth, depth: Depth }

// The tangent of the line's angle above the water, with the meter `sunk` below the surface.
fn Vertical.slope(self, sunk: Depth) -> F64 {
  drag_factor * mean_speed(@depth).powi(2) * F64(sunk) / 1000.0
}

pub fn Vertical.angle(self, sunk: Depth) -> Angle {
  (@slope(sunk).atan().to_degrees() * 1000.0).round().to_int(0, 90_000)
    else panic("a slope is finite and not negative")
}

// How much line it takes to put the meter `sunk` below the surface.
pub fn Vertical.line_for(self, sunk: Depth) -> Line {
  slope = @slope(sunk)
  secant = slope.hypot(1.0)
  wet_stretch = if slope == 0.0 { 1.0 } else { (secant + slope.asinh() / slope) / 2.0 }
  (F64(@air) * secant + F64(sunk) * wet_stretch).round().to_int(0, 20_000)
    else panic("the line reaches the bed in the highest flood")
}

// How far below the surface the meter is, which is 0 in the air, with this much line out.
pub fn Vertical.sunk_with(self, line: Line) -> Depth {
  var low: Depth = 0, high: Depth = @depth
  while low < high {
    middle = (low + high + 1) / 2
    if @line_for(middle) <= line { low = middle } else { high = middle - 1 }
  }

  low
}

// The water's speed in mm/s, `sunk` below the surface. It follows the one-sixth power law.
pub fn Vertical.speed(self, sunk: Depth) -> Speed {
  height = F64(@depth - sunk) / F64(@depth)
  (mean_speed(@depth) * 7.0 / 6.0 * height.pow(1.0 / 6.0) * 1000.0).round().to_int(0, 10_000)
    else panic("the meter is between the bed and the surface")
}
