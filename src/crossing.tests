import ./cableway { Cableway }
import ./river { River }

fn cross(river: River, plan: Plan) -> Gauging {
  var cableway = Cableway(river), crossing = Crossing(river.width, river.level, plan, start: 0)
  loop {
    match crossing.advance(cableway.readings()) {
      :move(motion) => cableway.tick(motion)
      :sounded(_) => {}
      :done(gauging) => return gauging
    }
  }
}

test "the first soundings are in the middles of equal strips" {
  gauging = cross(River(1, 60_000, 5_000), Plan { first: 3, limits: Limits { share: 100_000 } })
  expect gauging.strips.map(strip => (strip.from, strip.sounding.position, strip.to))
    == [(0, 10_000, 20_000), (20_000, 30_000, 40_000), (40_000, 50_000, 60_000)]
}

test "with many soundings, the flow is within 1.5% of the truth" {
  river = River(each(1..=5), 60_000, each(4_000, 7_000, 10_000))
  flow = cross(river, Plan { first: 50, extra: 0 }).flow
  expect (F64(flow) / F64(river.true_flow()) - 1.0).abs() <= 0.015
}

test "the usual plan gives a good gauging within 3% of the truth" {
  river = River(each(1..=20), 60_000, each(4_000, 5_000, 10_000))
  gauging = cross(river, Plan {})
  expect gauging.doubts() == []
  expect (F64(gauging.flow) / F64(river.true_flow()) - 1.0).abs() <= 0.03
}

test "soundings are added in the deep channel, and none on the shallow shelf" {
  river = River(each(1..=5), 60_000, 4_000)
  added = cross(river, Plan {}).strips.filter(strip => strip.sounding.position % 3_000 != 1_500)
  expect added.size > 0 and added.all(strip => strip.sounding.bottom.depth > 1_000)
}

type FewSoundings = Int where 1 <= it <= 12

test "it adds soundings only as needed, and no more than it may" (
  seed: Int,
  level: Level,
  first: FewSoundings,
  extra: FewSoundings,
  limits: Limits,
) {
  river = River(seed, 10_000, level)
  gauging = cross(river, Plan { first, extra, limits })
  added = gauging.strips.size - first
  expect 0 <= added <= extra
  if gauging.doubts() == [:share] { expect added == extra }
  if added > 0 {
    expect cross(river, Plan { first, extra: added - 1, limits }).doubts() == [:share]
  }
}
