test "the whole bed is wet, and none of it is below the gauge's zero" (
  seed: Int,
  width: Width,
  level: Level,
  position: Position,
) {
  river = River(seed, width, level)
  expect 400 <= river.depth_at(position % (width + 1)) <= level
  expect river.bed.min() == 0
}

test "a seed repeats its bed, and another seed gives another" {
  expect River(1, 60_000, 5_000).bed == River(1, 60_000, 5_000).bed
  expect River(1, 60_000, 5_000).bed != River(2, 60_000, 5_000).bed
}

test "the depth runs straight from one point of the bed to the next" {
  river = River { width: 100_000, level: 5_000, bed: List.filled_by(101, point => point * 30) }
  expect river.depth_at(0) == 5_000
  expect river.depth_at(1_500) == 4_955
  expect river.depth_at(100_000) == 2_000
}

test "a flat channel carries its area times its speed" {
  // 10 m by 8 m, at 0.7 * 8^(2/3) = 2.8 m/s.
  river = River { width: 10_000, level: 8_000, bed: List.filled(101, 0) }
  expect river.true_flow() == 224_000
}

test "the water moves steadily to its new level, and stays there" (from: Level, to: Level, n: u8) {
  duration = Int(n) + 1
  var river = River(1, 60_000, from)
  river.head_for(to, duration)
  for _ in 0..duration {
    before = river.level
    river.tick()
    expect (river.level - before).abs() <= (to - from).abs().ceil_div(duration)
  }

  expect river.level == to
  river.tick()
  expect river.level == to
}

test "a sudden change replaces one that's under way" {
  var river = River(1, 60_000, 5_000)
  river.head_for(9_000, 100)
  river.tick()
  expect river.level == 5_040

  river.head_for(4_500, 0)
  expect river.level == 4_500
  river.tick()
  expect river.level == 4_500
}
