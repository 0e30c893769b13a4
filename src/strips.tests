import ./helpers { sounding_at }

test "strips meet halfway between soundings, and reach the banks" {
  soundings = [sounding_at(1_000), sounding_at(4_000, 2_000, 1_500), sounding_at(5_001, 500, 333)]
  expect divide(soundings, 10_000).map(strip => (strip.from, strip.to, strip.flow))
    == [(0, 2_500, 2_500), (2_500, 4_500, 6_000), (4_500, 10_000, 916)]
}

test "one sounding stands for the whole river" {
  expect divide([sounding_at(1)], 10_000).map(strip => (strip.from, strip.to)) == [(0, 10_000)]
}

test "every millimeter is in just one strip" (places: List<u16>, millimeter: u16) {
  var positions = places.map(place => Int(place) + 1) + [1, 2, 3, 69_999]
  positions.sort()
  positions.dedup()

  strips = divide(positions.map(position => sounding_at(position)), 70_000)
  expect strips.count(strip => strip.from <= millimeter < strip.to) == 1
  expect strips.sum(strip => strip.to - strip.from) == 70_000
}
