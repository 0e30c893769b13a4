fn greatest_rise(levels: [Level]) -> Int {
  var watch = LevelWatch(levels[0])
  for level in levels[1..] { watch.note(level) }
  watch.rise
}

expect greatest_rise([5_000]) == 0
expect greatest_rise([5_000, 4_500, 4_000]) == 0
expect greatest_rise([5_000, 5_100, 5_300]) == 300

test "a rise counts even if the river ends where it began" {
  expect greatest_rise([5_000, 5_400, 5_000]) == 400
  expect greatest_rise([5_000, 4_700, 5_000]) == 300
}
