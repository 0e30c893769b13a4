import ./sounding { Bottom, Sounding }
import ./units { Depth, Position, Speed }

pub fn sounding_at(position: Position, depth: Depth = 1_000, speed: Speed = 1_000) -> Sounding {
  Sounding { position, bottom: Bottom { level: 5_000, line: 0, angle: 0, depth }, speed }
}
