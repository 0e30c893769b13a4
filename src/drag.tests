const flood: Vertical = Vertical { air: 2_000, depth: 10_000 }

test "a flood drags the line well downstream" {
  expect 26_000 < flood.angle(10_000) < 27_000
  expect 12_600 < flood.line_for(10_000) < 12_700
}

test "the line hangs straight until the meter is wet" {
  expect flood.angle(0) == 0
  expect flood.line_for(0) == 2_000
  expect flood.sunk_with(each(0, 1_999, 2_000)) == 0
}

test "the meter's depth can be found again from the line" (sunk: Depth) {
  expect flood.sunk_with(flood.line_for(sunk % 10_001)) == sunk % 10_001
}

test "slack line leaves the meter on the bed, where the water is still" {
  expect flood.sunk_with(20_000) == 10_000
  expect flood.speed(10_000) == 0
}
