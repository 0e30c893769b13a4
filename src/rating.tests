import ./helpers { total_at }

// Few levels and flows, so that there are many ties.
type CloseLevel = Level where it <= 4_008
type SmallFlow = TotalFlow where it <= 6
data Sample { level: CloseLevel, flow: SmallFlow, is_doubtful: Bool, is_used: Bool }

fn Book.enter(edit self, total: Total, is_used: Bool) {
  @add(Total { ..total, number: @last_number + 1 })
  expect @mark(@last_number, is_used)
}

fn rating_of(totals: [Total]) -> Rating {
  var book = Book()
  for total in totals { book.enter(total, is_used: true) }
  Rating(book)
}

fn sum_of_flows(group: [Sample]) -> Int { group.sum(sample => sample.flow) }

// The rules as README.md gives them. It joins from the top down, where the code works upward.
fn slow_points(samples: [Sample]) -> List<Point> {
  var groups = List<List<Sample>>()
  for level in 4_000..=4_008 {
    group = samples.filter(sample => sample.is_used and sample.level == level)
    if not group.is_empty() { groups.push(group) }
  }

  var at = groups.size - 1
  while at > 0 {
    (below, above) = (groups[at - 1], groups[at])
    if sum_of_flows(above) * below.size <= sum_of_flows(below) * above.size {
      groups[at - 1] = below + above
      _ = groups.remove(at)
      at = groups.size
    }

    at -= 1
  }

  groups.map(group => Point {
    level: (2 * group.sum(sample => sample.level) + group.size) / (2 * group.size),
    flow: (2 * sum_of_flows(group) + group.size) / (2 * group.size),
    gaugings: group.size,
    doubtful: group.count(sample => sample.is_doubtful),
  })
}

test "the rating agrees with a slow model" (samples: List<Sample>) {
  var book = Book()
  for sample in samples {
    book.enter(total_at(sample.level, sample.flow, sample.is_doubtful), sample.is_used)
  }

  expect Rating(book).points == slow_points(samples)
}

test "equal flows join, and flows that only round to the same don't" {
  tied = [total_at(5_000, 7), total_at(6_000, 7), total_at(6_000, 7)]
  expect rating_of(tied).points == [Point { level: 5_667, flow: 7, gaugings: 3, doubtful: 0 }]
  expect rating_of(tied + [total_at(6_000, 8)]).points.map(point => point.flow) == [7, 7]
}

test "a level's gaugings are averaged before they're compared with those below" {
  rating = rating_of([total_at(5_000, 10), total_at(6_000, 1), total_at(6_000, 21)])
  expect rating.points.map(point => point.flow) == [10, 11]
}

test "one low flow at the top can join a whole book into one point" {
  rising = List.filled_by(999, i => total_at(9_000 + i, 199_999_999_000 + i))
  expect rating_of(rising).points.size == 999
  expect rating_of(rising + [total_at(10_000, 0)]).points.map(point => point.gaugings) == [1_000]
}
