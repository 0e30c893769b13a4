// Divides the river into strips, one for each sounding, by the midsection method.
import ./sounding { Sounding }
import ./units { Flow, Position, Width }

// Positions are whole millimeters, so a narrower strip may have no room for another sounding.
const narrowest_to_split = 3

// The water between two distances from the left bank, all taken to be like its sounding.
pub data Strip { from: Position, to: Position, sounding: Sounding, flow: Flow }

// The strips run from one bank to the other, and each begins just where the last one ended.
pub spec fn covers(strips: [Strip], width: Int) -> Bool {
  strips.size > 0
    and strips[0].from == 0
    and strips[strips.size - 1].to == width
    and every i in 1..strips.size { strips[i].from == strips[i - 1].to }
    and every strip in strips { strip.from < strip.sounding.position <= strip.to }
}

pub spec fn meet_halfway(strips: [Strip]) -> Bool {
  every i in 1..strips.size {
    strips[i].from == (strips[i - 1].sounding.position + strips[i].sounding.position) / 2
  }
}

// A strip's flow is its width times its depth times its speed, to the nearest liter a second.
pub spec fn has_right_flow(strip: Strip) -> Bool {
  exact = (strip.to - strip.from) * strip.sounding.bottom.depth * strip.sounding.speed
  -500_000 <= strip.flow * 1_000_000 - exact <= 500_000
}

// The soundings are between the banks, in order, and no two are in the same place.
pub fn are_in_order(soundings: [Sounding], width: Width) -> Bool {
  soundings.all(sounding => 0 < sounding.position < width)
    and every i in 1..soundings.size { soundings[i - 1].position < soundings[i].position }
}

// Neighboring strips meet halfway between their soundings, and the outer two reach the banks.
pub fn divide(soundings: [Sounding], width: Width) -> List<Strip> {
  require soundings.size > 0 and are_in_order(soundings, width)
  claim covers(result, width) and meet_halfway(result)
  claim result.size == soundings.size
  claim every i, strip in result { strip.sounding == soundings[i] }
  claim every strip in result { has_right_flow(strip) }

  List.filled_by(soundings.size, i => {
    from = if i == 0 { 0 } else { halfway(soundings[i - 1], soundings[i]) }
    to = if i == soundings.size - 1 { width } else { halfway(soundings[i], soundings[i + 1]) }
    sounding = soundings[i]
    flow = ((to - from) * sounding.bottom.depth * sounding.speed + 500_000) / 1_000_000
    Strip { from, to, sounding, flow }
  })
}

fn halfway(left: Sounding, right: Sounding) -> Position { (left.position + right.position) / 2 }

// Where one more sounding would take the most from a strip: halfway from its own sounding to the
// next, or to the bank, on the side where it reaches further.
pub fn Strip.place_to_split(self, width: Width) -> Position? {
  require @from < @sounding.position <= @to <= width
  claim (result is none) == (@to - @from < narrowest_to_split)

  if @to - @from < narrowest_to_split { return none }

  position = @sounding.position
  if position - @from >= @to - position {
    if @from == 0 { position / 2 } else { @from }
  } else {
    if @to == width { (position + width) / 2 } else { @to }
  }
}
