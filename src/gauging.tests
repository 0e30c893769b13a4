import ./helpers { sounding_at }

// Ten strips of 1 m, which each carry 1,000 liters a second unless the first is made faster.
fn ten_strips(first_speed: Int, rose_by: Int) -> Gauging {
  var watch = LevelWatch(5_000)
  watch.note(5_000 + rose_by)
  soundings = List.filled_by(
    10,
    i => sounding_at(500 + i * 1_000, speed: if i == 0 { first_speed } else { 1_000 }),
  )
  Gauging(soundings, 10_000, watch, Limits {})
}

test "a gauging that just reaches both limits is good" {
  gauging = ten_strips(1_000, 150)
  expect gauging.flow == 10_000
  expect gauging.strips.all(strip => gauging.share(strip) == 10_000)
  expect gauging.doubts() == []
}

test "a millimeter or a liter more makes it doubtful" {
  expect ten_strips(1_000, 151).doubts() == [:rise]
  expect ten_strips(1_001, 150).doubts() == [:share]
  expect ten_strips(1_001, 151).doubts() == [:rise, :share]
}

test "a sounding is added only once a strip is over the limit" {
  expect ten_strips(1_000, 0).place_to_add() is none
  expect ten_strips(1_001, 0).place_to_add() == 250
}

test "a fall is doubtful only once it's over the limit" {
  expect ten_strips(1_000, -150).doubts() == []
  expect ten_strips(1_000, -151).doubts() == [:fall]
  expect ten_strips(1_001, -151).doubts() == [:fall, :share]
}

test "in still water no strip has a share" {
  gauging = Gauging([sounding_at(5_000, speed: 0)], 10_000, LevelWatch(5_000), Limits {})
  expect gauging.flow == 0 and gauging.doubts() == []
}

// Two equal strips, which were sounded at 6 m and at 6.001 m.
fn two_strips(first_speed: Int, second_speed: Int) -> Gauging {
  soundings = [
    sounding_at(2_500, speed: first_speed, level: 6_000),
    sounding_at(7_500, speed: second_speed, level: 6_001),
  ]
  Gauging(soundings, 10_000, LevelWatch(5_000), Limits {})
}

test "the mean level leans to the strip with more flow, and a half goes up" {
  expect two_strips(1_001, 1_000).mean_level() == 6_000
  expect two_strips(1_000, 1_000).mean_level() == 6_001
}

test "with no flow, the mean level is the first level" {
  expect two_strips(0, 0).mean_level() == 5_000
}
