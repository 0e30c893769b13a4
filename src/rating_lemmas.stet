// Steps in the proofs of rating.stet's claims.
part of rating

proof fn all_ascend(points: [Point]) {
  require every i in 1..points.size {
    points[i - 1].level < points[i].level and points[i - 1].flow <= points[i].flow
  }

  claim ascend(points)
}

// Rounding can't put two points out of order.
proof fn neighbors_ascend(totals: [Total], lower: Group, upper: Group, below: Point, above: Point) {
  require is_by_level(totals), is_just_above(upper, lower)
  require is_group(lower, totals) and is_average(below, totals[lower.from..lower.to])
  require is_group(upper, totals) and is_average(above, totals[upper.from..upper.to])
  claim below.level < above.level and below.flow <= above.flow

  top = totals[lower.to - 1].mean_level

  // The lower group's levels are at most `top`, and the upper group's are all above it.
  sum_bounds(totals[lower.from..lower.to], total => total.mean_level, 4_000, top)
  sum_bounds(totals[upper.from..upper.to], total => total.mean_level, top + 1, 10_000)
  prove below.level <= top
  prove top < above.level
  rounding_keeps_order(
    below.flow,
    lower.flow,
    size_of(lower),
    above.flow,
    upper.flow,
    size_of(upper),
  )
}

// If a/m <= b/n, and they round to p and q, then p <= q.
proof fn rounding_keeps_order(p: Int, a: Int, m: Int, q: Int, b: Int, n: Int) {
  require m > 0, n > 0, is_rounded(p, a, m), is_rounded(q, b, n), a * n <= b * m
  claim p <= q
  prove (2 * p - 1) * m * n <= 2 * a * n
}

proof fn join_cannot_split(totals: [Total], lower: Group, upper: Group, joined: Group) {
  require is_group(lower, totals), cannot_split(lower, totals), cannot_split(upper, totals)
  require upper.from == lower.to, not is_just_above(upper, lower)
  require joined.from == lower.from, joined.to == upper.to, joined.flow == lower.flow + upper.flow
  claim cannot_split(joined, totals)

  (lower_size, upper_size, size) = (size_of(lower), size_of(upper), size_of(joined))
  prove every cut in joined.from + 1..joined.to {
    if totals[cut - 1].mean_level < totals[cut].mean_level {
      totals[joined.from..cut].sum(total => total.flow) * size >= joined.flow * (cut - joined.from)
    }
  } by {
    part = totals[joined.from..cut].sum(total => total.flow)
    if cut <= lower.to {
      // What's below the cut averages no less than `lower`, which is no less than the whole.
      averages_chain(joined.flow, size, lower.flow, lower_size, part, cut - joined.from)
    } else {
      // What's above the cut averages no more than `upper`, which is no more than the whole.
      prove part == lower.flow + totals[upper.from..cut].sum(total => total.flow)
      averages_chain(joined.flow - part, joined.to - cut, upper.flow, upper_size, joined.flow, size)
    }
  }
}

// If a/l <= b/m and b/m <= c/n, then a/l <= c/n.
proof fn averages_chain(a: Int, l: Int, b: Int, m: Int, c: Int, n: Int) {
  require l > 0, m > 0, n > 0, a * m <= b * l, b * n <= c * m
  claim a * n <= c * l
}
