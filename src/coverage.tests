import ./samples { hour }

fn hours(from: Int, until: Int) -> Scope {
  :period(Period { from: hour(from), until: hour(until) })
}

test "a period takes in its first moment, and not its last" {
  var seen = Coverage.new(false)
  seen.set(hours(2, 5), true)
  expect [hour(2) - 1us, hour(2), hour(5) - 1us, hour(5)].map(starts => seen.get("spin", starts))
    == [false, true, true, false]
}

type Hour = Int where 0 <= it < 8
type Kind = spin | climb
type Step = class(Kind) | period(Hour, Hour)

test "each class has the last value that covered it" (steps: List<Step>) {
  var seen = Coverage.new(-1)
  for turn, step in steps {
    match step {
      :class(kind) => seen.set(:class(kind.name), turn)
      :period(one, other) => seen.set(hours(min(one, other), max(one, other) + 1), turn)
    }
  }

  for kind in Kind.all {
    for at in -1..=8 {
      last = steps.find_last_where(step => match step {
        :class(named) => named == kind
        :period(one, other) => one <= at <= other or other <= at <= one
      })

      expect seen.get(kind.name, hour(at)) == (last else -1)
    }
  }
}

test "one period can cover thousands of others, and cut two of them short" {
  var seen = Coverage.new(-1)
  for turn in reverse 0..2000 { seen.set(hours(3 * turn, 3 * turn + 2), turn) }
  seen.set(hours(31, 5971), -2)
  for at in 0..6000 {
    expect seen.get("spin", hour(at))
      == if 31 <= at < 5971 { -2 } else if at % 3 == 2 { -1 } else { at / 3 }
  }
}
