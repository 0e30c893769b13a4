// Takes one sounding: travels to the place, finds the bed, and then times the current.
import ./bounds
import ./cableway { Motion, Readings }
import ./correction { meter_depth }
import ./units { Angle, Depth, Level, Line, Position, Speed }

const seconds_at_each_setting = 40

// A second counts only if the meter is this close to the depth that it's set to.
const setting_tolerance = 20

const all_the_line = 20_000

// What was read as the weight touched the bed, and the depth after correcting for drag.
pub data Bottom { level: Level, line: Line, angle: Angle, depth: Depth }

// `speed` is the average from the surface to the bed.
pub data Sounding { position: Position, bottom: Bottom, speed: Speed }

// A sounding that's under way.
pub type Sounder {
  pub readonly position: Position,
  bottom: Bottom? = none,
  speeds: List<Speed> = [],
}
  // Even uncorrected, the longest line shows no more than this. So the line reaches every setting.
  claim if @bottom is some(bottom) { bottom.depth <= bottom.level + bounds.most_extra_line }

  claim if @bottom is none { @speeds.is_empty() }
  claim if @bottom is some(bottom) { @speeds.size <= seconds_to_time(bottom) }

pub type Step = move(Motion) | done(Sounding)

pub fn Sounder.new(position: Position) -> Sounder { Sounder { position } }

// Where the meter is held to find the average speed, in tenths of the depth below the surface.
fn settings(depth: Depth) -> List<Int> {
  if depth < 750 { [6] } else { [8, 2] }
}

// The specs spell their numbers out, so that a slip in the code's doesn't change them too.
spec fn seconds_to_time(bottom: Bottom) -> Int {
  if bottom.depth < 750 { 40 } else { 80 }
}

// The meter, `sunk` below the surface, is within 2 cm of where it belongs once this many seconds
// have been timed. The water over the bed follows the river's level.
spec fn is_at_setting(sunk: Int, bottom: Bottom, level: Level, timed: Int) -> Bool {
  tenths = if bottom.depth < 750 { 6 } else if timed < 40 { 8 } else { 2 }
  (sunk - (bottom.depth + level - bottom.level) * tenths / 10).abs() <= 20
}

spec fn is_read_from(bottom: Bottom, readings: Readings) -> Bool {
  readings.touches_bed
    and bottom.level == readings.level
    and bottom.line == readings.line
    and bottom.angle == readings.angle
}

// The sounding has this place and this bed, and the average of a full set of speeds, to the nearest
// mm/s.
pub spec fn Sounder.ends_in(self, sounding: Sounding) -> Bool {
  sounding.position == @position
    and @bottom == sounding.bottom
    and @speeds.size == seconds_to_time(sounding.bottom)
    and 2 * (sounding.speed * @speeds.size - @speeds.sum()).abs() <= @speeds.size
}

// Decides what to do in the next second.
pub fn Sounder.advance(edit self, readings: Readings) -> Step {
  proved require readings.are_possible()
  claim never panics
  claim @position == old @position
  claim if result is :move(:travel(to)) { to == @position }

  // It measures nothing until the trolley is at its place.
  claim if readings.position != @position { result is :move(:travel(_)) and self == old self }

  // The depth is read once, with the weight on the bed, and is corrected for drag.
  claim if @bottom != old @bottom {
    old @bottom is none
      and @bottom is some(found)
      and is_read_from(found, readings)
      and found.depth == meter_depth(readings)
  }

  // It reports that depth, and the average of speeds that the meter really showed.
  claim @speeds == old @speeds or readings.speed is some(shown) and @speeds == old @speeds + [shown]
  claim if result is :done(sounding) { (old self).ends_in(sounding) }

  // A second counts just when the meter is in the water at its setting, and there's more to time.
  claim (@speeds.size > old @speeds.size)
    == (readings.position == @position
      and readings.speed is not none
      and @bottom is some(bottom)
      and old @speeds.size < seconds_to_time(bottom)
      and is_at_setting(meter_depth(readings), bottom, readings.level, old @speeds.size))

  if readings.position != @position { return :move(:travel(@position)) }

  if @bottom is none and readings.touches_bed {
    depth = Depth.of(meter_depth(readings)) else panic("the bed is under water")
    @bottom = Bottom { level: readings.level, line: readings.line, angle: readings.angle, depth }
  }

  bottom = @bottom else return :move(:wind(all_the_line))
  tenths = settings(bottom.depth).get(@speeds.size / seconds_at_each_setting) else {
    speed = (@speeds.sum() + @speeds.size / 2) / @speeds.size
    return :done(Sounding { position: @position, bottom, speed })
  }

  // The drag changes as the meter moves, and the river may too, so the line is trimmed each second.
  depth_now = bottom.depth + readings.level - bottom.level
  shortfall = depth_now * tenths / 10 - meter_depth(readings)
  if shortfall.abs() <= setting_tolerance and readings.speed is some(speed) { @speeds.push(speed) }
  :move(:wind(Line.of(readings.line + shortfall) else panic("the line reaches any setting")))
}
