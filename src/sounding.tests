import ./cableway { Cableway }
import ./river { River, mean_speed }

fn sound(edit cableway: Cableway, position: Position, disturb: fn(edit Cableway, Int)) -> Sounding {
  var sounder = Sounder(position)
  for second in 0..2_000 {
    disturb(edit cableway, second)
    match sounder.advance(cableway.readings()) {
      :move(motion) => cableway.tick(motion)
      :done(sounding) => return sounding
    }
  }

  panic("the sounding never ended")
}

test "in a steady river it finds the depth or 1 mm less, and the speed within 1%" (
  seed: Int,
  level: Level,
  position: Position,
) {
  var cableway = Cableway(River(seed, 60_000, level))
  sounding = sound(edit cableway, position % 60_001, (_, _) => {})

  depth = cableway.river.depth_at(sounding.position)
  expect sounding.position == position % 60_001
  expect depth - 1 <= sounding.bottom.depth <= depth
  expect (F64(sounding.speed) / 1000.0 / mean_speed(depth) - 1.0).abs() <= 0.01
}

test "at every level, a whole sounding reports the real depth or 1 mm less" {
  set_time_limit(120s)
  var cableway = Cableway(River(1, 60_000, 4_000))
  for level in 4_000..=10_000 {
    cableway.change_river(level, 0)
    bottom = sound(edit cableway, 27_500, (_, _) => {}).bottom
    depth = cableway.river.depth_at(27_500)
    expect bottom.level == level and depth - 1 <= bottom.depth <= depth
  }
}

test "shallow water is timed once, and deep water twice" {
  (level, expected) = each((4_000, 40), (5_000, 80))
  var cableway = Cableway(River(1, 60_000, level)), sounder = Sounder(0)
  while sounder.advance(cableway.readings()) is :move(motion) { cableway.tick(motion) }
  expect sounder.speeds.size == expected
}

test "the meter is held at 0.6 of the depth only under 0.75 m, and else at 0.8 and then 0.2" {
  for level in 4_000..=5_000 {
    var cableway = Cableway(River(1, 60_000, level)), sounder = Sounder(0), lines = List<Int>()
    while sounder.advance(cableway.readings()) is :move(motion) {
      if sounder.speeds.size > lines.size { lines.push(cableway.readings().wet_line()) }
      cableway.tick(motion)
    }

    // Water this shallow hardly drags the line.
    depth = cableway.river.depth_at(0)
    tenths: List<Int> = if depth < 750 { [6] } else { [8, 2] }
    expect lines.size == 40 * tenths.size
    for second, line in lines { expect (line - depth * tenths[second / 40] / 10).abs() <= 21 }
  }
}

test "a second counts with the meter 2 cm from its setting, and not with it any further" {
  off_by = each(-21, -20, 20, 21)
  on_bed = Readings {
    level: 5_000,
    position: 0,
    line: 9_000,
    angle: 0,
    speed: 0,
    touches_bed: true,
  }

  var sounder = Sounder(0)
  _ = sounder.advance(on_bed)

  // There are 7 m of air, and the first setting is 0.8 of 2 m of water.
  _ = sounder.advance(Readings { ..on_bed, line: 8_600 + off_by, speed: 900, touches_bed: false })
  expect sounder.speeds.size == if off_by.abs() == 20 { 1 } else { 0 }
}

test "it ends, with the right bed, however the river jumps meanwhile" (
  first: Level,
  position: u16,
  changes: List<(u8, Level, u8)>,
) {
  var cableway = Cableway(River(1, 70_000, first))
  sounding = sound(edit cableway, position, (edit disturbed, second) => {
    for (at, level, duration) in changes {
      if at == second { disturbed.change_river(level, duration) }
    }
  })

  real_bed = cableway.river.level - cableway.river.depth_at(position)
  expect real_bed <= sounding.bottom.level - sounding.bottom.depth <= real_bed + 1
}

test "the greatest jump, at any second of a sounding, doesn't stall it" {
  (from, to) = each((4_000, 10_000), (10_000, 4_000))
  position = each(0, 27_000)
  at = each(0..150)
  var cableway = Cableway(River(1, 60_000, from))
  sounding = sound(edit cableway, position, (edit disturbed, second) => {
    if second == at { disturbed.change_river(to, 0) }
  })

  expect sounding.speed > 0
}
