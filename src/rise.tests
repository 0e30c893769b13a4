fn greatest_rise(levels: [Level]) -> Int {
  var rise = Rise(levels[0])
  for level in levels[1..] { rise.note(level) }
  rise.greatest
}

expect greatest_rise([5_000]) == 0
expect greatest_rise([5_000, 4_500, 4_000]) == 0
expect greatest_rise([5_000, 5_100, 5_300]) == 300

test "a rise counts even if the river ends where it began" {
  expect greatest_rise([5_000, 5_400, 5_000]) == 400
  expect greatest_rise([5_000, 4_700, 5_000]) == 300
}
