// The rating: the river's flow at each level, going by the gaugings that are used.
import ./book { Book }
import ./total { Total }
import ./units { Level, TotalFlow, rounded }

// A flow is doubtful if it's read between points that are further apart than this.
const widest_gap = 1_000

// The used gaugings in `from..to`, once they're in order of level, and the sum of their flows.
data Group { from: Int, to: Int, flow: Int }

pub data Point { level: Level, flow: TotalFlow, gaugings: Int, doubtful: Int }

pub type Doubt = gauging | gap

// It's doubtful unless `doubts` is empty.
pub data RatedFlow { flow: TotalFlow, doubts: List<Doubt> }

pub type Rating { pub readonly points: List<Point> }

pub fn Rating.new(book: Book) -> Rating {
  var totals = book.used()
  totals.sort_by(total => total.mean_level)
  Rating { points: gather(totals).map(group => average(totals[group.from..group.to])) }
}

// Makes a group of each level's gaugings, and joins any that carries no more than the one below.
fn gather(totals: [Total]) -> List<Group> {
  var groups = List<Group>(), from = 0
  while from < totals.size {
    to = totals.partition_point(total => total.mean_level <= totals[from].mean_level)
    var group = Group { from, to, flow: totals[from..to].sum(total => total.flow) }
    while groups.last() is some(below) and not group.carries_more_than(below) {
      group = Group { from: below.from, to, flow: below.flow + group.flow }
      _ = groups.pop()
    }

    groups.push(group)
    from = to
  }

  groups
}

// Compares their average flows, unrounded.
fn Group.carries_more_than(self, other: Group) -> Bool {
  @flow * (other.to - other.from) > other.flow * (@to - @from)
}

fn average(totals: [Total]) -> Point {
  Point {
    level: rounded(totals.sum(total => total.mean_level), totals.size),
    flow: rounded(totals.sum(total => total.flow), totals.size),
    gaugings: totals.size,
    doubtful: totals.count(total => not total.doubts.is_empty()),
  }
}

// Returns none for a level that the points don't reach.
pub fn Rating.flow_at(self, level: Level) -> RatedFlow? {
  // At a point's own level, these are both that point.
  below = try @points.last_where(point => point.level <= level)
  above = try @points.first_where(point => point.level >= level)

  var doubts = List<Doubt>()
  if below.doubtful > 0 or above.doubtful > 0 { doubts.push(:gauging) }
  if above.level - below.level > widest_gap { doubts.push(:gap) }
  RatedFlow { flow: interpolate(below, above, level), doubts }
}

fn interpolate(below: Point, above: Point, level: Level) -> TotalFlow {
  if level == below.level { return below.flow }
  below.flow + rounded((above.flow - below.flow) * (level - below.level), above.level - below.level)
}
