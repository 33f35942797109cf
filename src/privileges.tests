import ./policy { Rung }
import ./samples { day, terms }

fn on_day(today: Int, lapses: [Int]) -> Privileges {
  at(terms(), lapses.map(n => day(n)), day(today))
}

test "a rider below the first rung has full privileges" {
  full = Privileges { horizon_days: 14, recovery: [], full_from: none }
  expect on_day(0, []) == full and on_day(0, [5]) == full
  expect on_day(5, [5, 9]) == full  // A strike doesn't count at the moment that it lapses.
  expect full.out_of_reach_until(day(99), day(0)) is none
}

test "the horizon grows back a rung at a time, before the last strike lapses" {
  expect on_day(0, [20, 3, 25, 9, -1]) == Privileges {
    horizon_days: 2,
    recovery: [Step { from: day(3), horizon_days: 7 }, Step { from: day(20), horizon_days: 14 }],
    full_from: day(20),
  }
}

test "strikes that lapse together make one step" {
  expect on_day(0, [4, 4, 4, 4]).recovery == [Step { from: day(4), horizon_days: 14 }]
}

test "a rung with the full horizon is only a warning" {
  warning = Policy { ..terms(), ladder: [Rung { strikes: 1, horizon_days: 14 }] }
  expect at(warning, [day(3), day(4)], day(0)).full_from is none
}

test "a class comes within reach as it nears, or as strikes lapse" {
  limited = on_day(0, [3, 9, 20, 25])
  expect limited.out_of_reach_until(day(2), day(0)) is none
  expect limited.out_of_reach_until(day(4), day(0)) == day(2)
  expect limited.out_of_reach_until(day(8), day(0)) == day(3)
  expect limited.out_of_reach_until(day(12), day(0)) == day(5)
}

type SmallDay = Int where 0 <= it <= 30

test "the forecast is what the rider finds on each later day" (
  days: List<SmallDay>,
  starts: SmallDay,
) {
  lapses = days.map(n => Int(n))
  forecast = on_day(0, lapses)
  until = forecast.out_of_reach_until(day(starts), day(0))
  for today in 0..=31 {
    found = on_day(today, lapses).horizon_days
    step = forecast.recovery.last_where(each => each.from <= day(today))
    expect found == (step?.horizon_days else forecast.horizon_days)
    expect (found == 14) == (day(today) >= (forecast.full_from else day(0)))
    if forecast.horizon_days < 14 {
      expect (starts - today <= found) == (day(today) >= (until else day(0)))
    }
  }
}
