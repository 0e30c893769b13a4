fn lowered_at(position: Position) -> Cableway {
  var cableway = Cableway(River(1, 60_000, 5_000))
  for _ in 0..60 { cableway.tick(:travel(position)) }
  for _ in 0..30 { cableway.tick(:wind(20_000)) }
  cableway
}

test "the trolley travels a meter a second, and stops where it's sent" {
  var cableway = Cableway(River(1, 60_000, 5_000))
  for position in [1_000, 2_000, 2_500, 2_500] {
    cableway.tick(:travel(2_500))
    expect cableway.position == position
  }
}

test "the winch stops when the weight touches the bed" {
  cableway = lowered_at(30_000)
  expect cableway.readings().touches_bed
  expect cableway.readings().speed == 0
  expect cableway.line < 12_100
}

test "told to travel with the meter down, it lifts the meter first" {
  var cableway = lowered_at(30_000)
  while cableway.line > 6_500 {
    cableway.tick(:travel(0))
    expect cableway.position == 30_000
  }

  cableway.tick(:travel(0))
  expect cableway.position == 29_000
}

test "a surge that reaches the meter halts the trolley until it's clear again" {
  var cableway = lowered_at(30_000)
  while cableway.position > 25_000 { cableway.tick(:travel(0)) }
  cableway.change_river(10_000, each(0, 1))
  cableway.tick(:travel(0))
  expect cableway.position == 25_000 and cableway.readings().speed is not none

  for _ in 0..40 { cableway.tick(:travel(0)) }
  expect cableway.position == 0
}

type Action = move(Motion, seconds: u8) | flood(Level, seconds: u8)

test "the meter never turns while the trolley moves" (seed: u8, actions: List<Action>) {
  var cableway = Cableway(River(seed, 1_000_000, 5_000))
  for action in actions {
    match action {
      :flood(level, seconds) => cableway.change_river(level, seconds)
      :move(motion, seconds) => {
        for _ in 0..(seconds % 32) {
          before = cableway.readings()
          cableway.tick(motion)
          after = cableway.readings()
          expect after.position == before.position or before.speed is none and after.speed is none
        }
      }
    }
  }
}
