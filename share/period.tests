// Days of 2027, which is the year that scenes are set in, as in `days("04-05", "04-18")`.
pub fn days(first: Str, last: Str) -> Period { Period { first: day(first), last: day(last) } }

pub fn day(month_and_day: Str) -> Date {
  Date.parse("2027-{month_and_day}") else panic("that isn't a date")
}

pub fn in_april(day_of_month: Int) -> Date { day("04-{day_of_month.zero_pad(2)}") }

expect days("04-05", "04-05").day_count() == 1
expect days("03-30", "04-02").day_count() == 4
expect days("04-05", "04-18").starting_on(day("04-20")) == days("04-20", "05-03")

test "a period isn't over on its last day" {
  expect not days("04-05", "04-18").is_over(day("04-18"))
  expect days("04-05", "04-18").is_over(day("04-19"))
}

test "a permission has to include both the first day and the last" {
  survey = days("04-05", "04-18")
  expect covers([days("04-05", "04-18")], survey)
  expect covers([days("01-01", "12-31")], survey)
  expect not covers([days("04-06", "04-18")], survey)
  expect not covers([days("04-05", "04-17")], survey)
  expect not covers([], survey)
}

test "periods that touch count together, but not with a day between them" {
  survey = days("03-25", "04-18")
  expect covers([days("04-01", "04-30"), days("03-01", "03-31")], survey)
  expect not covers([days("04-02", "04-30"), days("03-01", "03-31")], survey)
}

type Small = Int where 0 <= it <= 12

fn from_march(offset: Small, extra_days: Small) -> Period {
  first = day("03-25").plus_days(offset) else never
  Period { first, last: first.plus_days(extra_days) else never }
}

test "covers agrees with a walk through the calendar" (
  given: List<(Small, Small)>,
  offset: Small,
  extra_days: Small,
) {
  (periods, wanted) = (given.map(it => from_march(it.0, it.1)), from_march(offset, extra_days))
  each_day = wanted.first.through(wanted.last)
  expect covers(periods, wanted)
    == each_day.all(date => periods.any(it => it.first <= date <= it.last))
}
