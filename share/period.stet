// Runs of whole days.
import time { Date }

// Both `first` and `last` are included.
pub data Period { first: Date, last: Date }
  where first <= last, "The last day can't be before the first."

pub fn Period.day_count(self) -> Int { time.days_between(@first, @last) + 1 }

pub fn Period.is_over(self, today: Date) -> Bool { @last < today }

// A period of the same length, or none if the calendar ends first.
pub fn Period.starting_on(self, first: Date) -> Period? {
  last = try first.plus_days(@day_count() - 1)
  Period { first, last }
}

// Whether every day of `wanted` is in one of `periods`, which may overlap and be in any order.
pub fn covers(periods: [Period], wanted: Period) -> Bool {
  claim result == every day in wanted.first.day_number()..=wanted.last.day_number() {
    any period in periods { period.first.day_number() <= day <= period.last.day_number() }
  }

  var next: Int = wanted.first.day_number()
  while next <= wanted.last.day_number() {
    found = periods.first_where(it => it.first.day_number() <= next <= it.last.day_number())
      else return false
    next = found.last.day_number() + 1
  }

  true
}

// How far `periods` cover `wanted` without a break, or none if they don't have its first day.
pub fn last_day_covered(periods: [Period], wanted: Period) -> Date? {
  claim (result is none) == (not has_day(periods, wanted.first.day_number()))
  claim if result is some(end) {
    wanted.first <= end <= wanted.last
      and (end == wanted.last or not has_day(periods, end.day_number() + 1))
      and every day in wanted.first.day_number()..=end.day_number() { has_day(periods, day) }
  }

  var last: Date? = none, next: Int = wanted.first.day_number()
  while next <= wanted.last.day_number() {
    invariant every day in wanted.first.day_number()..next { has_day(periods, day) }
    invariant match last {
      some(end) =>
        wanted.first <= end and end.day_number() == min(next - 1, wanted.last.day_number())
      none => next == wanted.first.day_number()
    }

    found =
      periods.first_where(it => it.first.day_number() <= next <= it.last.day_number()) else break
    last = if found.last < wanted.last { found.last } else { wanted.last }
    next = found.last.day_number() + 1
  }

  last
}

pub spec fn has_day(periods: [Period], day: Int) -> Bool {
  any period in periods { period.first.day_number() <= day <= period.last.day_number() }
}
