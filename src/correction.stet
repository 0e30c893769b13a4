// Works out how deep the meter is when the current drags the line. These are a hydrographer's
// air-line and wet-line corrections, and they use nothing but what the instruments show.
import ./cableway { Readings, cable_height }

// How far the meter is below the surface. It's negative in the air.
pub fn meter_depth(readings: Readings) -> Int {
  claim -20_000 <= result <= 20_000

  angle = (F64(readings.angle) / 1000.0).to_radians()

  // Above the water the line is straight, and slants at the angle that's read.
  air_line = F64(cable_height - readings.level) / angle.cos()
  wet_line = F64(readings.line) - air_line

  // Below it, the line is a parabola that bends until it's upright at the weight.
  line_per_depth = if readings.angle == 0 {
    1.0
  } else {
    (1.0 / angle.cos() + angle.sin().atanh() / angle.tan()) / 2.0
  }

  (wet_line / line_per_depth).round().to_int(-20_000, 20_000)
    else panic("the meter is within a line's length of the surface")
}
