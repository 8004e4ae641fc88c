// Days of 2027, which is the year that scenes are set in, as in `days("04-05", "04-18")`.
pub fn days(first: Str, last: Str) -> Period { Period { first: day(first), last: day(last) } }

pub fn day(month_and_day: Str) -> Date {
  Date.parse("2027-{month_and_day}") else panic("that isn't a date")
}

expect days("04-05", "04-05").day_count() == 1
expect days("03-30", "04-02").day_count() == 4

test "a period isn't over on its last day" {
  expect not days("04-05", "04-18").is_over(day("04-18"))
  expect days("04-05", "04-18").is_over(day("04-19"))
}
