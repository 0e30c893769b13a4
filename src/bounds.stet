// The bounds that the proofs share, from the river's depth through the line's drag to the
// correction for it. Together they show that a sounding always finds its bed under water, and can
// reach its settings. They only describe the code, and no reading or reply is worked out from them.
//
// Each follows from those above it, rounded outward. So if the river, the cable or the drag
// changes, work down from the top. Then mend the `prove` steps in drag.stet and correction.stet,
// whose numbers are just inside these. `stet prove` refuses any bound that doesn't hold.

pub const least_depth = 400        // the lowest level, 4 m, over the highest bed, 3.6 m
pub const greatest_depth = 10_000  // the highest level, over the lowest bed
pub const greatest_drop = 12_000   // from the cable to the lowest bed

// In m/s. `mean_speed` holds it under 0.7 * (depth + 4) / 3, for a depth in meters.
pub const greatest_speed = 3.27

// How far the current can drag the line, with the meter no deeper than `depth`.
pub data Drag {
  depth: Int,
  slope: F64,       // drag_factor * greatest_speed² * depth, in meters
  angle: Int,       // the slope, read as radians, since an angle is less than its tangent
  radians: F64,     // that angle again
  cosine: F64,      // the least, which is 1 - radians² / 2
  of_air: Int,      // 1 / cosine - 1, in billionths
  of_wet: Int,      // (1 - cosine) / (1 + cosine), in billionths
  correction: Int,  // of_air of 8 m and of_wet of 18 m, the most that a Level and a Line allow
}

pub const worst: Drag = Drag {
  depth: greatest_depth,
  slope: 0.51,
  angle: 30_000,
  radians: 0.523_7,
  cosine: 0.862,
  of_air: 162_000_000,
  of_wet: 76_000_000,
  correction: 2_700,
}

// The worst correction is more than the least depth, so shallower water needs tighter bounds. Its
// depth is a round number for which neither correction can put a bed above the water.
pub const gentle: Drag = Drag {
  depth: 3_000,
  slope: 0.155,
  angle: 9_000,
  radians: 0.157_1,
  cosine: 0.987,
  of_air: 14_000_000,
  of_wet: 7_000_000,
  correction: 300,
}

expect worst.correction < gentle.depth and gentle.correction < least_depth

// In the air the wet line is negative, down to -8 m, and so is its correction by `worst.of_wet`.
pub const most_added_in_air = 700

pub const greatest_stretch = 1.125  // line for each meter of drop, or sqrt(1 + worst.slope²)
pub const most_extra_line = 1_600   // that adds 1.5 m to the greatest drop
pub const longest_line = greatest_drop + most_extra_line
