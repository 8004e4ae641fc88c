// How every screen writes distances, dates, periods and verdicts.
import locale
import messages
import time { Date }
import ../../share/period { Period }
import ../../share/permission { Answer }
import ../../share/plan { Plan }
import ../../share/spanish
import ../../share/spot { Refusal }

table Say                               | text: Literal? {
  position(distance: Text, start: Text) | `{distance} from {start}`
  refusal(name: Text, date: Text)       | `{name}, on {date}`
  ready                                 | `Ready`
  waiting(count: Int)                   | `{count, plural, one {Needs # more approval} other {Needs # more approvals}}`
  blocked(count: Int)                   | `{count, plural, one {Blocked in # place} other {Blocked in # places}}`
  over                                  | `The dates have passed`
}

Say is translated

pub fn meters(count: Int) -> Text { "{locale.number(count)} m" }

pub fn position(distance: Int, start: Str) -> Text { say(:position(meters(distance), start)) }

pub fn is_spanish() -> Bool { locale.language().starts_with("es") }

pub fn date(day: Date) -> Text {
  if is_spanish() { spanish.date(day) } else { locale.date(day) }
}

pub fn day_and_month(day: Date) -> Text {
  if is_spanish() { spanish.day_and_month(day) } else { locale.date(day, :month_and_day) }
}

pub fn date_time(at: Moment) -> Text {
  if not is_spanish() { return locale.date_time(at) }

  // If the reader's zone isn't known, the time is in UTC, and says so.
  "{spanish.date(locale.local_date(at) else time.date(at))}, {locale.moment_time(at)}"
}

pub fn dates(period: Period) -> Text {
  if period.first == period.last { return date(period.first) }
  "{first_date(period.first, period.last)} – {date(period.last)}"
}

// The first of two dates, which leaves out a year that they share.
pub fn first_date(first: Date, last: Date) -> Text {
  if first.year == last.year { day_and_month(first) } else { date(first) }
}

pub fn allowed_dates(answer: Answer?) -> Text {
  locale.list(permission.allowed_periods(answer).sorted_by(period => period.first).map(dates))
}

pub fn refusals(given: [Refusal]) -> Text {
  given.map(it => say(:refusal(it.owner_name, date_time(it.given_at)))).join("; ")
}

pub fn verdict(plan: Plan, is_over: Bool) -> Text {
  if is_over { return say(:over) }
  match plan.verdict() {
    :ready => say(:ready)
    :waiting => say(:waiting(plan.to_ask().size))
    :blocked => say(:blocked(plan.holes.size))
  }
}

// The class that colors a verdict.
pub fn tone(plan: Plan, is_over: Bool) -> Literal {
  if is_over { return "muted" }
  match plan.verdict() {
    :ready => "success"
    :waiting => "warning"
    :blocked => "danger"
  }
}
