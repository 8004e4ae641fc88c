// Runs of whole days.
import time { Date }

// Both `first` and `last` are included.
pub data Period { first: Date, last: Date }
  where first <= last, "The last day can't be before the first."

pub fn Period.day_count(self) -> Int { time.days_between(@first, @last) + 1 }

pub fn Period.is_over(self, today: Date) -> Bool { @last < today }

// A period of the same length, or none if the calendar ends first.
pub fn Period.starting_on(self, first: Date) -> Period? {
  last = try first.plus_days(@day_count() - 1)
  Period { first, last }
}

// Whether every day of `wanted` is in one of `periods`, which may overlap and be in any order.
pub fn covers(periods: [Period], wanted: Period) -> Bool {
  claim result == every day in wanted.first.day_number()..=wanted.last.day_number() {
    any period in periods { period.first.day_number() <= day <= period.last.day_number() }
  }

  first_day_missing(periods, wanted) > wanted.last.day_number()
}

// How far `periods` cover `wanted` without a break, or none if they don't have its first day.
pub fn last_day_covered(periods: [Period], wanted: Period) -> Date? {
  claim (result is none) == (not has_day(periods, wanted.first.day_number()))
  claim if result is some(end) {
    wanted.first <= end <= wanted.last
      and (end == wanted.last or not has_day(periods, end.day_number() + 1))
      and every day in wanted.first.day_number()..=end.day_number() { has_day(periods, day) }
  }

  missing = first_day_missing(periods, wanted)
  if missing > wanted.last.day_number() { return wanted.last }
  if missing > wanted.first.day_number() { Date.from_day_number(missing - 1) } else { none }
}

// The number of the first day of `wanted` that no period has, or of a later day if there's none.
fn first_day_missing(periods: [Period], wanted: Period) -> Int {
  claim wanted.first.day_number() <= result
  claim result > wanted.last.day_number() or not has_day(periods, result)
  claim every day in wanted.first.day_number()..result { has_day(periods, day) }

  var next: Int = wanted.first.day_number()
  while next <= wanted.last.day_number() {
    found =
      periods.first_where(it => it.first.day_number() <= next <= it.last.day_number()) else break
    next = found.last.day_number() + 1
  }

  next
}

pub spec fn has_day(periods: [Period], day: Int) -> Bool {
  any period in periods { period.first.day_number() <= day <= period.last.day_number() }
}
