// Why setting a period changes the numbers of just the moments in it.
part of coverage

type Edge = sorted.Entry<Moment, Size>

// Whether this is the number of the last entry at or before `moment`, or 0 if there's none.
spec fn is_number_at(edges: [Edge], moment: Moment, number: Int) -> Bool {
  number == 0 and (every entry in edges { entry.key > moment }) or any last in edges {
    last.key <= moment
      and last.value == number
      and every entry in edges { entry.key <= last.key or entry.key > moment }
  }
}

proof fn overwritten(
  before: [Edge],
  after: [Edge],
  period: Period,
  number: Size,
  resumed: Size,
  moment: Moment,
  was: Size,
  found: Size,
) {
  require after.has(Edge { key: period.from, value: number }),
    after.has(Edge { key: period.until, value: resumed })
  require every entry in before { period.from <= entry.key <= period.until or after.has(entry) }
  require every entry in after {
    if entry.key == period.from {
      entry.value == number
    } else if entry.key == period.until {
      entry.value == resumed
    } else {
      before.has(entry) and not (period.from < entry.key < period.until)
    }
  }

  require every one in before {
    every other in before { one.key != other.key or one.value == other.value }
  }

  require is_number_at(before, period.until, resumed),
    is_number_at(before, moment, was),
    is_number_at(after, moment, found)

  claim found == if period.from <= moment < period.until { number } else { was }
}

proof fn cut_out(before: [Edge], after: [Edge], period: Period) {
  require sorted.is_ascending(before)
  require after == sorted.without_range(before, period.from, period.until)

  claim every edge in after {
    before.has(edge) and not (period.from <= edge.key < period.until)
  }

  claim every edge in before { after.has(edge) or period.from <= edge.key < period.until }

  split_at(before, period.from)
  split_at(before, period.until)
}

proof fn split_at(edges: [Edge], key: Moment) {
  require sorted.is_ascending(edges)

  claim every index, edge in edges { (index < sorted.count_below(edges, key)) == (edge.key < key) }

  if edges.size > 0 { split_at(edges[1..], key) }
}
