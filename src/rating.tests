import ./helpers { total_at }

// Few levels and flows, so that there are many ties.
type CloseLevel = Level where it <= 4_008
type SmallFlow = TotalFlow where it <= 6
data Sample { level: CloseLevel, flow: SmallFlow, is_doubtful: Bool, is_used: Bool }

fn Book.enter(edit self, total: Total, is_used: Bool) {
  @add(Total { ..total, number: @last_number + 1 })
  expect @mark(@last_number, is_used)
}

fn book_of(samples: [Sample]) -> Book {
  var book = Book()
  for sample in samples {
    book.enter(total_at(sample.level, sample.flow, sample.is_doubtful), sample.is_used)
  }

  book
}

fn rating_of(totals: [Total]) -> Rating {
  var book = Book()
  for total in totals { book.enter(total, is_used: true) }
  Rating(book)
}

fn sum_of_flows(group: [Sample]) -> Int { group.sum(sample => sample.flow) }

// The rules as README.md gives them. It joins from the top down, where the code works upward.
fn slow_points(samples: [Sample]) -> List<Point> {
  var groups = List<List<Sample>>()
  for level in 4_000..=4_008 {
    group = samples.filter(sample => sample.is_used and sample.level == level)
    if not group.is_empty() { groups.push(group) }
  }

  var at = groups.size - 1
  while at > 0 {
    (below, above) = (groups[at - 1], groups[at])
    if sum_of_flows(above) * below.size <= sum_of_flows(below) * above.size {
      groups[at - 1] = below + above
      _ = groups.remove(at)
      at = groups.size
    }

    at -= 1
  }

  groups.map(group => slow_point(group))
}

fn slow_point(group: [Sample]) -> Point {
  flow = (2 * sum_of_flows(group) + group.size) / (2 * group.size)
  Point {
    level: (2 * group.sum(sample => sample.level) + group.size) / (2 * group.size),
    flow,
    gaugings: group.size,
    doubtful: group.count(sample => sample.is_doubtful),
    is_scattered: group.any(sample => 20 * sample.flow < 19 * flow or 20 * sample.flow > 21 * flow),
  }
}

test "the rating agrees with a slow model" (samples: List<Sample>) {
  expect Rating(book_of(samples)).points == slow_points(samples)
}

test "equal flows join, and flows that only round to the same don't" {
  tied = [total_at(5_000, 7), total_at(6_000, 7), total_at(6_000, 7)]
  expect rating_of(tied).points
    == [Point { level: 5_667, flow: 7, gaugings: 3, doubtful: 0, is_scattered: false }]
  expect rating_of(tied + [total_at(6_000, 8)]).points.map(point => point.flow) == [7, 7]
}

test "a level's gaugings are averaged before they're compared with those below" {
  rating = rating_of([total_at(5_000, 10), total_at(6_000, 1), total_at(6_000, 21)])
  expect rating.points.map(point => point.flow) == [10, 11]
}

test "one low flow at the top can join a whole book into one point" {
  rising = List.filled_by(999, i => total_at(9_000 + i, 199_999_999_000 + i))
  expect rating_of(rising).points.size == 999
  expect rating_of(rising + [total_at(10_000, 0)]).points.map(point => point.gaugings) == [1_000]
}

test "a higher level never has less flow" (samples: List<Sample>) {
  rating = Rating(book_of(samples))
  levels = List.filled_by(10, i => 4_000 + i)
  expect levels.filter_map(level => rating.flow_at(level)?.flow).is_sorted()
}

test "the flow at a used doubtful gauging's level is never good" (samples: List<Sample>) {
  rating = Rating(book_of(samples))
  for sample in samples.filter(sample => sample.is_used and sample.is_doubtful) {
    if rating.flow_at(sample.level) is some(rated) {
      expect rated.doubts is [:gauging] | [:gauging, :scatter]
    }
  }
}

test "a doubtful point casts doubt on both sides, but not on its neighbors themselves" {
  rating =
    rating_of([total_at(5_000, 1), total_at(5_500, 2, is_doubtful: true), total_at(6_000, 3)])
  expect rating.flow_at(each(5_001, 5_500, 5_999))?.doubts == [:gauging]
  expect rating.flow_at(each(5_000, 6_000))?.doubts == []
}

test "a gap is doubtful only once it's over 1 m" {
  rating = rating_of([total_at(5_000, 1_000), total_at(6_000, 2_000), total_at(7_001, 3_001)])
  expect rating.flow_at(5_999) == RatedFlow { flow: 1_999, doubts: [] }
  expect rating.flow_at(6_000) == RatedFlow { flow: 2_000, doubts: [] }
  expect rating.flow_at(6_001) == RatedFlow { flow: 2_001, doubts: [:gap] }
}

test "a point is scattered only once a gauging is over 5% from its rounded flow" {
  // Each average rounds to 1,000.
  (low, high, is_scattered) =
    each((950, 1_050, false), (950, 1_049, false), (949, 1_050, true), (950, 1_051, true))
  rated =
    rating_of([total_at(5_000, low), total_at(5_000, 1_000), total_at(5_000, high)]).flow_at(5_000)
  expect rated == RatedFlow { flow: 1_000, doubts: if is_scattered { [:scatter] } else { [] } }
}

test "a scattered point casts doubt on both sides, but not on its neighbors themselves" {
  rating =
    rating_of([total_at(5_000, 1), total_at(5_500, 2), total_at(5_500, 4), total_at(6_000, 5)])
  expect rating.flow_at(each(5_001, 5_500, 5_999))?.doubts == [:scatter]
  expect rating.flow_at(each(5_000, 6_000))?.doubts == []
}
