import ./cableway { Cableway }
import ./river { River }

fn cross(river: River, plan: Plan) -> Gauging {
  var cableway = Cableway(river), crossing = Crossing(river.width, river.level, plan)
  loop {
    match crossing.advance(cableway.readings()) {
      :move(motion) => cableway.tick(motion)
      :sounded(_) => {}
      :done(gauging) => return gauging
    }
  }
}

test "the first soundings are in the middles of equal strips" {
  gauging = cross(River(1, 60_000, 5_000), Plan { first: 3, limits: Limits { share: 100_000 } })
  expect gauging.strips.map(strip => (strip.from, strip.sounding.position, strip.to))
    == [(0, 10_000, 20_000), (20_000, 30_000, 40_000), (40_000, 50_000, 60_000)]
}

test "with many soundings, the flow is within 1.5% of the truth" {
  river = River(each(1..=5), 60_000, each(4_000, 7_000, 10_000))
  flow = cross(river, Plan { first: 50 }).flow
  expect (F64(flow) / F64(river.true_flow()) - 1.0).abs() <= 0.015
}
