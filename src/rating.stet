// The rating: the river's flow at each level, going by the gaugings that are used.
part rating_lemmas

import ./book { Book }
import ./total { Total }
import ./units { Level, TotalFlow, is_rounded, max_total_flow, rounded }

// A flow is doubtful if it's read between points that are further apart than this.
const widest_gap = 1_000  // mm

// A point is scattered if a gauging's flow is further from its own than this percentage of it.
const widest_scatter = 5

// The used gaugings in `from..to`, once they're in order of level, and the sum of their flows.
data Group { from: Int, to: Int, flow: Int }
  where 0 <= from < to <= book.capacity and 0 <= flow <= (to - from) * max_total_flow

fn Group.size(self) -> Int { @to - @from }

pub data Point { level: Level, flow: TotalFlow, gaugings: Int, doubtful: Int, is_scattered: Bool }

pub type Doubt = gauging | gap | scatter

// It's doubtful unless `doubts` is empty.
pub data RatedFlow { flow: TotalFlow, doubts: List<Doubt> }

pub type Rating {
  pub readonly points: List<Point>,
  totals: ProofOnly<List<Total>>,  // the used gaugings, in order of level
  groups: ProofOnly<List<Group>>,  // one for each point
}
  claim is_by_level(@totals) and are_gathered(@groups, @totals, @totals.size)
  claim every group in @groups { cannot_split(group, @totals) }
  claim @points.size == @groups.size
  claim every i, group in @groups { is_average(@points[i], @totals[group.from..group.to]) }

  // Each point is higher than those before it, and has no less flow.
  claim ascend(@points)

// The specs don't call Group.size, so that a slip there doesn't change them too.
spec fn size_of(group: Group) -> Int { group.to - group.from }

spec fn is_by_level(totals: [Total]) -> Bool {
  every j in 0..totals.size {
    every i in 0..j { totals[i].mean_level <= totals[j].mean_level }
  }
}

spec fn ascend(points: [Point]) -> Bool {
  every j in 0..points.size {
    every i in 0..j {
      points[i].level < points[j].level and points[i].flow <= points[j].flow
    }
  }
}

// Each gauging before `end` is in just one group, and each group's average flow is more than that
// of the one below.
spec fn are_gathered(groups: [Group], totals: [Total], end: Int) -> Bool {
  (if groups.is_empty() {
    end == 0
  } else {
    groups[0].from == 0 and groups[groups.size - 1].to == end
  })
    and every group in groups { is_group(group, totals) }
    and every i in 1..groups.size { is_just_above(groups[i], groups[i - 1]) }
}

spec fn is_just_above(upper: Group, lower: Group) -> Bool {
  upper.from == lower.to and upper.flow * size_of(lower) > lower.flow * size_of(upper)
}

// It has some gaugings and the sum of their flows, and leaves out none at its highest level.
spec fn is_group(group: Group, totals: [Total]) -> Bool {
  0 <= group.from < group.to <= totals.size
    and group.flow == totals[group.from..group.to].sum(total => total.flow)
    and (group.to == totals.size or totals[group.to - 1].mean_level < totals[group.to].mean_level)
}

// Its levels had to join: wherever it's cut between two of them, the lower part's average flow is
// no less than the whole's.
spec fn cannot_split(group: Group, totals: [Total]) -> Bool {
  group.to <= totals.size and every cut in group.from + 1..group.to {
    if totals[cut - 1].mean_level < totals[cut].mean_level {
      totals[group.from..cut].sum(total => total.flow) * size_of(group)
        >= group.flow * (cut - group.from)
    }
  }
}

spec fn is_average(point: Point, totals: [Total]) -> Bool {
  is_rounded(point.level, totals.sum(total => total.mean_level), totals.size)
    and is_rounded(point.flow, totals.sum(total => total.flow), totals.size)
    and point.gaugings == totals.size
    and point.doubtful == totals.count(total => not total.doubts.is_empty())
    and point.is_scattered == not all_agree(totals, point.flow)
}

spec fn all_agree(totals: [Total], flow: Int) -> Bool {
  every total in totals { 95 * flow <= 100 * total.flow <= 105 * flow }
}

pub fn Rating.new(book: Book) -> Rating {
  // It rests on all the used gaugings, and no others.
  claim is_permutation(
    result.totals,
    book.entries.filter(entry => entry.is_used).map(entry => entry.total),
  )

  var totals = book.used()
  totals.sort_by(total => total.mean_level)
  groups = gather(totals)
  points = groups.map(group => average(totals[group.from..group.to]))

  prove every i in 1..points.size {
    points[i - 1].level < points[i].level and points[i - 1].flow <= points[i].flow
  } by {
    neighbors_ascend(totals, groups[i - 1], groups[i], points[i - 1], points[i])
  }

  proof all_ascend(points)
  Rating { points, totals: proof_only(totals), groups: proof_only(groups) }
}

// Makes a group of each level's gaugings, and joins any that carries no more than the one below.
fn gather(totals: [Total]) -> List<Group> {
  proved require totals.size <= book.capacity and is_by_level(totals)
  claim are_gathered(result, totals, totals.size)
  claim result.all(each => cannot_split(each, totals))

  var groups = List<Group>(), from = 0
  while from < totals.size {
    invariant 0 <= from <= totals.size and are_gathered(groups, totals, from)
    invariant groups.all(each => cannot_split(each, totals))

    to = totals.partition_point(total => total.mean_level <= totals[from].mean_level)
    prove from < to
    var group = Group { from, to, flow: totals[from..to].sum(total => total.flow) }
    while groups.last() is some(below) and not group.carries_more_than(below) {
      invariant group.to == to and is_group(group, totals)
      invariant are_gathered(groups, totals, group.from)
      invariant groups.all(each => cannot_split(each, totals)) and cannot_split(group, totals)

      joined = Group { from: below.from, to, flow: below.flow + group.flow }
      proof join_cannot_split(totals, below, group, joined)
      group = joined
      _ = groups.pop()
    }

    groups.push(group)
    from = to
  }

  groups
}

// Compares their average flows, unrounded.
fn Group.carries_more_than(self, other: Group) -> Bool {
  @flow * other.size() > other.flow * @size()
}

fn average(totals: [Total]) -> Point {
  require 0 < totals.size <= book.capacity
  claim is_average(result, totals)

  flow = rounded(totals.sum(total => total.flow), totals.size)
  Point {
    level: rounded(totals.sum(total => total.mean_level), totals.size),
    flow,
    gaugings: totals.size,
    doubtful: totals.count(total => not total.doubts.is_empty()),
    is_scattered: totals.any(total => (total.flow - flow).abs() * 100 > flow * widest_scatter),
  }
}

// Returns none for a level that the points don't reach.
pub fn Rating.flow_at(self, level: Level) -> RatedFlow? {
  claim (result is none)
    == (@points.all(point => level < point.level) or @points.all(point => point.level < level))

  claim every point in @points {
    if point.level == level {
      result is some(rated) and rated.flow == point.flow and rests_on(rated, point, point)
    }
  }

  claim every i in 1..@points.size {
    if @points[i - 1].level < level < @points[i].level {
      result is some(rated)
        and is_on_line(rated.flow, level, @points[i - 1], @points[i])
        and rests_on(rated, @points[i - 1], @points[i])
    }
  }

  // A flow is never called good if a gauging behind it is over 5% from its point.
  claim every i, group in @groups {
    if result is some(rated) and rated.doubts.is_empty() and bears_on(@points, i, level) {
      all_agree(@totals[group.from..group.to], @points[i].flow)
    }
  }

  // At a point's own level, these are both that point.
  below = try @points.last_where(point => point.level <= level)
  above = try @points.first_where(point => point.level >= level)

  var doubts = List<Doubt>()
  if below.doubtful > 0 or above.doubtful > 0 { doubts.push(:gauging) }
  if above.level - below.level > widest_gap { doubts.push(:gap) }
  if below.is_scattered or above.is_scattered { doubts.push(:scatter) }
  RatedFlow { flow: interpolate(below, above, level), doubts }
}

// No other point is at this level, or between it and point i.
spec fn bears_on(points: [Point], i: Int, level: Int) -> Bool {
  (i == 0 or points[i - 1].level < level) and (i == points.size - 1 or level < points[i + 1].level)
}

spec fn rests_on(rated: RatedFlow, below: Point, above: Point) -> Bool {
  one_meter = 1_000
  rated.doubts.has(:gauging) == (below.doubtful > 0 or above.doubtful > 0)
    and rated.doubts.has(:gap) == (above.level - below.level > one_meter)
    and rated.doubts.has(:scatter) == (below.is_scattered or above.is_scattered)
}

spec fn is_on_line(flow: Int, level: Int, below: Point, above: Point) -> Bool {
  weighted = below.flow * (above.level - level) + above.flow * (level - below.level)
  is_rounded(flow, weighted, above.level - below.level)
}

fn interpolate(below: Point, above: Point, level: Level) -> TotalFlow {
  require below.level <= level <= above.level and below.flow <= above.flow
  claim below.flow <= result <= above.flow
  claim if below.level < above.level { is_on_line(result, level, below, above) }

  if level == below.level { return below.flow }
  below.flow + rounded((above.flow - below.flow) * (level - below.level), above.level - below.level)
}

pub proof fn never_gives_less_flow_higher_up(rating: Rating, low: Level, high: Level) {
  require low <= high
  claim if rating.flow_at(low) is some(less) and rating.flow_at(high) is some(more) {
    less.flow <= more.flow
  }
}
