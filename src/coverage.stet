// A value for every class, even one that isn't scheduled yet, which can be set for one class or for
// a period. Each call is a search, so overlapping periods cost no more than separate ones.
part proofs/coverage

import sorted { SortedMap }

pub data Period { from: Moment, until: Moment } where from < until, "until has to be after from"

pub type Scope = class(Text) | period(Period)

pub spec fn Scope.covers(self, class: Str, starts: Moment) -> Bool {
  match self {
    :class(name) => name == class
    :period(period) => period.from <= starts < period.until
  }
}

// Values are numbered in the order that they were set, so the highest that covers a class wins.
// Number 0 is the first value, which covers them all.
pub type Coverage<T> {
  values: List<T>,
  by_class: Map<Text, Size>,
  // The latest period's number, from each of these moments until the next.
  by_start: SortedMap<Moment, Size>,
}
  claim @values.size > 0 and @by_start.is_valid()
  claim every _, number in @by_class { number < @values.size }
  claim every entry in @by_start.entries() { entry.value < @values.size }

pub fn Coverage.new<T: Copy>(take first: T) -> Coverage<T> {
  claim every class: Text {
    every starts: Moment { identical(result.get(class, starts), old first) }
  }

  Coverage { values: [first], by_class: Map(), by_start: SortedMap.new() }
}

pub fn Coverage.get<T: Copy>(self, class: Str, starts: Moment) -> T {
  @values[max(@by_class.get(class) else 0, number_at(@by_start, starts))]
}

pub fn Coverage.set<T: Copy>(edit self, scope: Scope, take value: T) {
  claim every class: Text {
    every starts: Moment {
      identical(
        @get(class, starts),
        if scope.covers(class, starts) { old value } else { (old self).get(class, starts) },
      )
    }
  }

  number = @values.size
  @values.push(value)
  match scope {
    :class(name) => @by_class[name] = number
    :period(period) => overwrite(edit @by_start, period, number)
  }
}

fn number_at(by_start: SortedMap<Moment, Size>, moment: Moment) -> Size {
  proved require by_start.is_valid()
  claim is_number_at(by_start.entries(), moment, result)

  by_start.iter().at_most(moment).descending().first()?.value else 0
}

fn overwrite(edit by_start: SortedMap<Moment, Size>, period: Period, number: Size) {
  proved require by_start.is_valid()
  proved require every entry in by_start.entries() { entry.value < number }
  claim by_start.is_valid() and every entry in by_start.entries() { entry.value <= number }
  claim every moment: Moment {
    number_at(by_start, moment)
      == if period.from <= moment < period.until { number } else { number_at(old by_start, moment) }
  }

  resumed = number_at(by_start, period.until)
  by_start.remove_range(period.from, period.until)
  proof cut_out((old by_start).entries(), by_start.entries(), period)

  _ = by_start.put(period.from, number)
  _ = by_start.put(period.until, resumed)
  prove every moment: Moment {
    number_at(by_start, moment)
      == if period.from <= moment < period.until { number } else { number_at(old by_start, moment) }
  } by {
    overwritten(
      (old by_start).entries(),
      by_start.entries(),
      period,
      number,
      resumed,
      moment,
      number_at(old by_start, moment),
      number_at(by_start, moment),
    )
  }
}
