// Dates in Spanish, for the page and for mail. Browsers write them differently in each country,
// and often in digits alone.
import time { Date }

const months: [Str] = [
  "ene", "feb", "mar", "abr", "may", "jun", "jul", "ago", "sept", "oct", "nov", "dic",
]

pub fn day_and_month(day: Date) -> Text { "{day.day} {months[day.month - 1]}" }

pub fn date(day: Date) -> Text { "{day_and_month(day)} {day.year}" }
