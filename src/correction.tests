import ./cableway { Cableway }
import ./drag { Vertical }
import ./river { River }
import ./units { Level, Position }

fn reading(level: Level, line: Int, degrees: Int) -> Readings {
  Readings { level, position: 0, line, angle: degrees * 1_000, speed: 0, touches_bed: true }
}

test "a line that hangs straight needs no correction" {
  expect meter_depth(reading(5_000, 10_000, 0)) == 3_000
  expect meter_depth(reading(5_000, 6_000, 0)) == -1_000
}

test "it agrees with a line that's added up a millimeter at a time" {
  degrees = each(1..=45)
  top_slope = F64(degrees).to_radians().tan()

  // There are 3 m of air and 8 m of water. The slope grows with the length that's pushed on below.
  var line = 3_000.0 * top_slope.hypot(1.0)
  for mm in 0..8_000 { line += (top_slope * (F64(mm) + 0.5) / 8_000.0).hypot(1.0) }

  length = line.round().to_int() else panic("it's finite")
  expect meter_depth(reading(9_000, length, degrees)) == 8_000
}

test "at every angle, the bounds that the proofs use change no depth" {
  for angle in 1..=45_000 {
    radians = (F64(angle) / 1000.0).to_radians()
    line_per_depth = (1.0 / radians.cos() + radians.sin().atanh() / radians.tan()) / 2.0
    for (level, line) in [(4_000, 0), (4_000, 20_000), (10_000, 13_000)] {
      bare = (F64(line) - F64(12_000 - level) / radians.cos()) / line_per_depth
      corrected = meter_depth(Readings { ..reading(level, line, 0), angle })
      expect -0.520_1 <= F64(corrected) - bare <= 0.480_1
    }
  }
}

// The prover can't follow the drag's formulas, but what's read on the bed depends only on the level
// and the bed's height. So this tries all 21.6 million pairs.
test "at every level and over every bed, the depth is the real one or 1 mm less" {
  set_time_limit(120s)
  for level in 4_000..=10_000 {
    for bed in 0..=3_600 {
      depth = level - bed
      vertical = Vertical { air: 12_000 - level, depth }
      on_bed = reading(level, vertical.line_for(depth), 0)
      corrected = meter_depth(Readings { ..on_bed, angle: vertical.angle(depth) })
      expect depth - 1 <= corrected <= depth
    }
  }
}

test "the corrected depth is the real one or 1 mm less, and never more than the line shows" (
  seed: Int,
  level: Level,
  position: Position,
) {
  var cableway = Cableway(River(seed, 10_000, level))
  for _ in 0..10 { cableway.tick(:travel(position % 10_001)) }
  for _ in 0..30 { cableway.tick(:wind(20_000)) }

  real = cableway.river.depth_at(cableway.position)
  corrected = meter_depth(cableway.readings())
  expect real - 1 <= corrected <= real
  expect corrected <= cableway.line - (cable_height - level)
}

test "in the highest flood it takes off more than half a meter" {
  var cableway = Cableway(River(1, 10_000, 10_000))
  deepest = List.filled_by(101, i => i * 100).max_by(at => cableway.river.depth_at(at))
    else panic("there are places")
  for _ in 0..10 { cableway.tick(:travel(deepest)) }
  for _ in 0..30 { cableway.tick(:wind(20_000)) }

  expect cableway.line - 2_000 > 10_600
  expect meter_depth(cableway.readings()) == 10_000
}
