const flood: Vertical = Vertical { air: 2_000, depth: 10_000 }

test "a flood drags the line well downstream" {
  expect 26_000 < flood.angle(10_000) < 27_000
  expect 12_600 < flood.line_for(10_000) < 12_700
}

test "the line hangs straight until the meter is wet" {
  expect flood.angle(0) == 0
  expect flood.line_for(0) == 2_000
  expect flood.sunk_with(each(0, 1_999, 2_000)) == 0
}

test "the meter's depth can be found again from the line" (sunk: Depth) {
  expect flood.sunk_with(flood.line_for(sunk % 10_001)) == sunk % 10_001
}

test "slack line leaves the meter on the bed, where the water is still" {
  expect flood.sunk_with(20_000) == 10_000
  expect flood.speed(10_000) == 0
}

// The formulas with no bounds, and nothing shared with the code.
fn bare_readings(air: Int, depth: Int, sunk: Int) -> (F64, F64, F64) {
  mean = 0.7 * (F64(depth) / 1000.0).pow(2.0 / 3.0)
  slope = 0.00475 * mean * mean * F64(sunk) / 1000.0
  secant = slope.hypot(1.0)
  wet_line = if sunk == 0 { 0.0 } else { F64(sunk) * (secant + slope.asinh() / slope) / 2.0 }
  speed = mean * 7.0 / 6.0 * (F64(depth - sunk) / F64(depth)).pow(1.0 / 6.0)
  (slope.atan().to_degrees() * 1000.0, F64(air) * secant + wet_line, speed * 1000.0)
}

test "at every depth, the bounds that the proofs use change no reading" {
  for depth in 400..=10_000 {
    vertical = Vertical { air: min(8_000, 12_000 - depth), depth }
    for sunk in [0, 1, depth / 5, depth * 4 / 5, depth - 1, depth] {
      (angle, line, speed) = bare_readings(vertical.air, depth, sunk)
      expect (F64(vertical.angle(sunk)) - angle).abs() <= 0.500_001
      expect (F64(vertical.line_for(sunk)) - line).abs() <= 0.500_001
      expect (F64(vertical.speed(sunk)) - speed).abs() <= 0.500_001
    }
  }
}
