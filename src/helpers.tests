import ./sounding { Bottom, Sounding }
import ./units { Depth, Level, Position, Speed }

pub fn sounding_at(
  position: Position,
  depth: Depth = 1_000,
  speed: Speed = 1_000,
  level: Level = 5_000,
) -> Sounding {
  Sounding { position, bottom: Bottom { level, line: 0, angle: 0, depth }, speed }
}
