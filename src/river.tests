test "the whole bed is wet, and none of it is below the gauge's zero" (
  seed: Int,
  width: Width,
  level: Level,
  position: Position,
) {
  river = River(seed, width, level)
  expect 400 <= river.depth_at(position % (width + 1)) <= level
  expect river.bed.min() == 0
}

test "a seed repeats its bed, and another seed gives another" {
  expect River(1, 60_000, 5_000).bed == River(1, 60_000, 5_000).bed
  expect River(1, 60_000, 5_000).bed != River(2, 60_000, 5_000).bed
}

test "the depth runs straight from one point of the bed to the next" {
  river = River { width: 100_000, level: 5_000, bed: List.filled_by(101, point => point * 30) }
  expect river.depth_at(0) == 5_000
  expect river.depth_at(1_500) == 4_955
  expect river.depth_at(100_000) == 2_000
}

test "a flat channel carries its area times its speed" {
  // 10 m by 8 m, at 0.7 * 8^(2/3) = 2.8 m/s.
  river = River { width: 10_000, level: 8_000, bed: List.filled(101, 0) }
  expect river.true_flow() == 224_000
}
