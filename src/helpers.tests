import ./sounding { Bottom, Sounding }
import ./total { Total }
import ./units { Depth, Level, Position, Speed, TotalFlow }

pub fn sounding_at(
  position: Position,
  depth: Depth = 1_000,
  speed: Speed = 1_000,
  level: Level = 5_000,
) -> Sounding {
  Sounding { position, bottom: Bottom { level, line: 0, angle: 0, depth }, speed }
}

pub fn total_at(mean_level: Level, flow: TotalFlow, is_doubtful: Bool = false) -> Total {
  Total {
    flow,
    strips: 20,
    number: 1,
    start: 0,
    end: 2_000,
    mean_level,
    first_level: 5_000,
    last_level: 5_000,
    rise: 0,
    fall: 0,
    doubts: if is_doubtful { [:share] } else { [] },
  }
}
