import ./helpers { sounding_at }

// Ten strips of 1 m, which each carry 1,000 liters a second unless the first is made faster.
fn ten_strips(first_speed: Int, rose_by: Int) -> Gauging {
  var watch = LevelWatch(5_000)
  watch.note(5_000 + rose_by)
  soundings = List.filled_by(
    10,
    i => sounding_at(500 + i * 1_000, speed: if i == 0 { first_speed } else { 1_000 }),
  )
  Gauging(soundings, 10_000, watch, Limits {})
}

test "a gauging that just reaches both limits is good" {
  gauging = ten_strips(1_000, 150)
  expect gauging.flow == 10_000
  expect gauging.strips.all(strip => gauging.share(strip) == 10_000)
  expect gauging.doubts() == []
}

test "a millimeter or a liter more makes it doubtful" {
  expect ten_strips(1_000, 151).doubts() == [:rise]
  expect ten_strips(1_001, 150).doubts() == [:share]
  expect ten_strips(1_001, 151).doubts() == [:rise, :share]
}

test "a sounding is added only once a strip is over the limit" {
  expect ten_strips(1_000, 0).place_to_add() is none
  expect ten_strips(1_001, 0).place_to_add() == 250
}

test "a fall is doubtful only once it's over the limit" {
  expect ten_strips(1_000, -150).doubts() == []
  expect ten_strips(1_000, -151).doubts() == [:fall]
  expect ten_strips(1_001, -151).doubts() == [:fall, :share]
}

test "in still water no strip has a share" {
  gauging = Gauging([sounding_at(5_000, speed: 0)], 10_000, LevelWatch(5_000), Limits {})
  expect gauging.flow == 0 and gauging.doubts() == []
}
