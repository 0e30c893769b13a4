// Works out how deep the meter is when the current drags the line. These are a hydrographer's
// air-line and wet-line corrections, and they use nothing but what the instruments show.
import ./bounds { gentle, worst }
import ./cableway { Readings, cable_height }
import ./math_bounds { known_between }

// Each correction is a fraction, which is counted in this many parts.
const whole = 1_000_000_000

// The line and its angle are read in whole units, so a corrected depth can be out by 0.511 mm
// either way. This is just over that, in parts of a millimeter. A whole one would be safe too, but
// would take 1 mm off half of all depths, and so call 0.75 m of water shallow.
const reading_error = 520_000_000

// How far the meter is below the surface. It's negative in the air. It's the least whole depth that
// the readings allow, so it's never too deep.
pub fn meter_depth(readings: Readings) -> Int {
  // The tests try it up to 45°, which is past any real drag. In the functions below, each bound
  // that has no condition is for that angle, and is worked out as in bounds.Drag.
  proved require readings.angle <= 45_000
  claim never panics
  claim -20_000 <= result <= 20_000

  // A dragged line never makes the water seem deeper than a straight one would.
  claim if readings.wet_line() >= 0 { result <= readings.wet_line() }

  // The correction is small enough that a bed stays under water, and a setting within reach.
  claim if readings.angle <= worst.angle {
    -bounds.most_added_in_air <= readings.wet_line() - result <= worst.correction
  }

  claim if readings.angle <= gentle.angle { readings.wet_line() - result <= gentle.correction }

  if readings.angle == 0 { return readings.wet_line() }

  radians = (F64(readings.angle) / 1000.0).to_radians()
  prove if readings.angle <= worst.angle { radians <= worst.radians }
  prove if readings.angle <= gentle.angle { radians <= gentle.radians }
  cosine = cosine_of(radians)
  bend = known_between(radians.sin().atanh() / radians.tan(), cosine, 1.0)
  (of_air, of_wet) = parts_to_take_off(cosine, bend)
  correction = (cable_height - readings.level) * of_air + readings.wet_line() * of_wet
  readings.wet_line() - (correction + reading_error).floor_div(whole)
}

fn cosine_of(radians: F64) -> F64 {
  proved require 0.0 <= radians <= 0.785_5
  claim 0.691 <= result <= 1.0
  claim if radians <= worst.radians { result >= worst.cosine }
  claim if radians <= gentle.radians { result >= gentle.cosine }

  known_between(radians.cos(), 1.0 - radians * radians / 2.0, 1.0)
}

// The two corrections, as parts of the cable's height above the water and of the wet line.
fn parts_to_take_off(cosine: F64, bend: F64) -> (Int, Int) {
  proved require 0.691 <= cosine <= bend <= 1.0
  claim never panics
  claim 0 <= result.0 <= 450_000_000 and 0 <= result.1 <= 190_000_000
  claim if cosine >= worst.cosine { result.0 <= worst.of_air and result.1 <= worst.of_wet }
  claim if cosine >= gentle.cosine { result.0 <= gentle.of_air and result.1 <= gentle.of_wet }

  // Above the water the line is straight, and slants at the angle that's read.
  line_per_air = 1.0 / cosine

  // Below it, the line is a parabola that bends until it's upright at the weight.
  line_per_depth = (line_per_air + bend) / 2.0
  prove 0.999_999_999_999 <= line_per_depth <= 1.225
  of_air = (line_per_air - 1.0) / line_per_depth
  of_wet = 1.0 - 1.0 / line_per_depth
  prove 0.0 <= of_air <= 0.449
  prove -1e-11 <= of_wet <= 0.189
  prove if cosine >= worst.cosine { of_air <= 0.161 and of_wet <= 0.075 }
  prove if cosine >= gentle.cosine { of_air <= 0.013_5 and of_wet <= 0.006_8 }
  prove if cosine >= worst.cosine {
    F64(parts(of_air)) <= 1.615e8 and F64(parts(of_wet)) <= 7.55e7
  }

  prove if cosine >= gentle.cosine { F64(parts(of_air)) <= 1.36e7 and F64(parts(of_wet)) <= 6.9e6 }
  (parts(of_air), parts(of_wet))
}

fn parts(fraction: F64) -> Int {
  proved require -1e-11 <= fraction <= 0.449
  claim never panics
  claim (F64(result) - fraction * F64(whole)).abs() <= 1.0

  prove -0.5 <= (fraction * F64(whole)).round() <= 4.5e8
  (fraction * F64(whole)).round().to_int(0, whole) else panic("a correction is a fraction")
}
