import ./helpers { sounding_at }

test "strips meet halfway between soundings, and reach the banks" {
  soundings = [sounding_at(1_000), sounding_at(4_000, 2_000, 1_500), sounding_at(5_001, 500, 333)]
  expect divide(soundings, 10_000).map(strip => (strip.from, strip.to, strip.flow))
    == [(0, 2_500, 2_500), (2_500, 4_500, 6_000), (4_500, 10_000, 916)]
}

test "one sounding stands for the whole river" {
  expect divide([sounding_at(1)], 10_000).map(strip => (strip.from, strip.to)) == [(0, 10_000)]
}

test "every millimeter is in just one strip" (places: List<u16>, millimeter: u16) {
  var positions = places.map(place => Int(place) + 1) + [1, 2, 3, 69_999]
  positions.sort()
  positions.dedup()

  strips = divide(positions.map(position => sounding_at(position)), 70_000)
  expect strips.count(strip => strip.from <= millimeter < strip.to) == 1
  expect strips.sum(strip => strip.to - strip.from) == 70_000
}

test "a strip is split on its wider side" {
  strips = divide([sounding_at(3_000), sounding_at(4_000), sounding_at(8_000)], 20_000)
  expect strips.map(strip => strip.place_to_split(20_000)) == [1_500, 6_000, 14_000]
}

test "a split never repeats a sounding or lands on a bank, however crowded they are" {
  (a, b, c) = (each(1..=6), each(1..=6), each(1..=6))
  for positions in [[a, a + b, a + b + c], [10_000 - a - b - c, 10_000 - a - b, 10_000 - a]] {
    for strip in divide(positions.map(position => sounding_at(position)), 10_000) {
      place = strip.place_to_split(10_000) else continue
      expect 0 < place < 10_000 and not positions.has(place)
    }
  }
}
