// What the last line of a crossing's reply says. It has no strips, so it's small enough to keep.
import ./gauging { Doubt, Gauging }
import ./units { Level, TotalFlow }

// Finished crossings are counted from 1.
pub type GaugingNumber = Int where it >= 1

pub data Total {
  flow: TotalFlow,
  strips: Int,
  number: GaugingNumber,
  start: Int,  // in simulated seconds since the server started
  end: Int,
  mean_level: Level,
  first_level: Level,
  last_level: Level,
  rise: Int,
  fall: Int,
  doubts: List<Doubt>,
}

pub fn Total.new(gauging: Gauging, number: GaugingNumber, start: Int, end: Int) -> Total {
  claim result.sums_up(gauging)
  claim result.number == number and result.start == start and result.end == end

  Total {
    flow: gauging.flow,
    strips: gauging.strips.size,
    number,
    start,
    end,
    mean_level: gauging.mean_level(),
    first_level: gauging.watch.first,
    last_level: gauging.watch.latest,
    rise: gauging.watch.rise,
    fall: gauging.watch.fall,
    doubts: gauging.doubts(),
  }
}

pub spec fn Total.sums_up(self, gauging: Gauging) -> Bool {
  @flow == gauging.flow
    and @strips == gauging.strips.size
    and @mean_level == gauging.mean_level()
    and @first_level == gauging.watch.first
    and @last_level == gauging.watch.latest
    and @rise == gauging.watch.rise
    and @fall == gauging.watch.fall
    and @doubts == gauging.doubts()
}
