fn rise_and_fall(levels: [Level]) -> (Int, Int) {
  var watch = LevelWatch(levels[0])
  for level in levels[1..] { watch.note(level) }
  (watch.rise, watch.fall)
}

expect rise_and_fall([5_000]) == (0, 0)
expect rise_and_fall([5_000, 4_500, 4_000]) == (0, 1_000)
expect rise_and_fall([5_000, 5_100, 5_300]) == (300, 0)

test "a rise and a fall count even if the river ends where it began" {
  expect rise_and_fall([5_000, 5_400, 5_000]) == (400, 400)
  expect rise_and_fall([5_000, 4_700, 5_000]) == (300, 300)
}

test "a fall is from the highest level before it, and separate falls don't add up" {
  expect rise_and_fall([5_000, 5_100, 4_900, 5_000]) == (100, 200)
  expect rise_and_fall([5_000, 4_900, 6_000, 5_900]) == (1_100, 100)
}
