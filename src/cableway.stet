// The trolley, winch and meter, and the river under them. Only this module can move them.
import ./bounds
import ./drag { Vertical }
import ./river { River }
import ./units { Angle, Level, Line, Position, Seconds, Speed }

// The cable's height, on the same scale as the river's level.
pub const cable_height = 12_000

const trolley_speed = 1_000
const winch_speed = 500

// The trolley travels only with the meter this far above the water.
const least_clearance = 500

// The winch lifts further than it must, so that a rising river doesn't stop the trolley each
// second.
const lifted_clearance = 1_000

// What the machine is told to do for one second.
pub type Motion = lift | wind(to: Line) | travel(to: Position)

// What the instruments show. `speed` is none while the meter is out of the water.
pub data Readings {
  level: Level,
  position: Position,
  line: Line,
  angle: Angle,
  speed: Speed?,
  touches_bed: Bool,  // the weight is on the bed, with no slack in the line
}

// How much line is out beyond what would just reach the water, if it hung straight.
pub fn Readings.wet_line(self) -> Int { @line - (cable_height - @level) }

// What the instruments can really show. On the bed the meter is well under water, and only deep
// water drags the line far.
pub spec fn Readings.are_possible(self) -> Bool {
  @line <= bounds.longest_line
    and @angle <= bounds.worst.angle
    and if @touches_bed {
      @wet_line() >= bounds.gentle.depth
        or @wet_line() >= bounds.least_depth and @angle <= bounds.gentle.angle
    }
}

pub type Cableway {
  pub readonly river: River,
  pub readonly position: Position = 0,
  pub readonly line: Line = 0,
} where position <= river.width
  claim @line <= bounds.longest_line

  // The trolley never travels with the meter underwater, whatever it's told and the river does.
  claim every method { travels_dry(old self, self) }

// If the trolley has moved, the meter was above the water before and after, and the winch was
// still.
pub spec fn travels_dry(before: Cableway, after: Cableway) -> Bool {
  if after.position != before.position {
    is_dry(before) and is_dry(after) and after.line == before.line
  }
}

// In the air the line hangs straight down.
spec fn is_dry(cableway: Cableway) -> Bool { cable_height - cableway.line > cableway.river.level }

// The trolley starts at the left bank, with the meter wound all the way up.
pub fn Cableway.new(take river: River) -> Cableway { Cableway { river } }

pub fn Cableway.change_river(edit self, level: Level, duration: Seconds) {
  @river.head_for(level, duration)
}

// Lets one second pass. If it's told to travel while the meter is too low, it lifts the meter
// instead.
pub fn Cableway.tick(edit self, motion: Motion) {
  require if motion is :travel(to) { to <= @river.width }

  level_before = @river.level
  @river.tick()
  air = cable_height - max(level_before, @river.level)
  match motion {
    :travel(to) if @line <= air - least_clearance =>
      @position = toward(@position, to, trolley_speed)
    :travel(_) | :lift => @line = toward(@line, min(@line, air - lifted_clearance), winch_speed)
    :wind(to) => @line = toward(@line, min(to, @line_to_bed()), winch_speed)
  }
}

fn toward(from: Position, to: Position, step: Position) -> Position {
  if from < to { min(from + step, to) } else { max(from - step, to) }
}

fn Cableway.vertical(self) -> Vertical {
  Vertical { air: cable_height - @river.level, depth: @river.depth_at(@position) }
}

fn Cableway.line_to_bed(self) -> Line {
  vertical = @vertical()
  vertical.line_for(vertical.depth)
}

pub fn Cableway.readings(self) -> Readings {
  claim result.are_possible()
  claim result.level == @river.level and result.position == @position and result.line == @line

  // The meter is called dry just when the trolley's rule takes it to be.
  claim (result.speed is none) == is_dry(self)

  vertical = @vertical()
  sunk = vertical.sunk_with(@line)
  Readings {
    level: @river.level,
    position: @position,
    line: @line,
    angle: vertical.angle(sunk),
    speed: if @line >= vertical.air { vertical.speed(sunk) } else { none },
    touches_bed: @line == @line_to_bed(),
  }
}
