import ./period { day, days, in_april }
import ./permission { Dates, Decision }
import ./plan { spot_at }

fn survey_period() -> Period { days("04-05", "04-18") }

fn due_on(today: Str, decision: Decision?) -> Due {
  due_at(spot_at(600, decision), survey_period(), day(today))
}

test "a sensor may stay until the first day that isn't allowed, or the survey's end" {
  given: Decision = :allow([days("04-14", "04-30"), days("04-09", "04-12"), days("04-01", "04-08")])
  expect due_on("04-04", given) == :now(:not_started)
  expect due_on(each("04-05", "04-08", "04-12"), given) == :by(day("04-12"))
  expect due_on("04-13", given) == :now(:not_today)
  expect due_on(each("04-14", "04-18"), given) == :by(day("04-18"))
  expect due_on("04-19", given) == :now(:over)
}

test "what the owner has said comes before the survey's dates, as a reason" {
  today = each("04-04", "04-06", "04-19")
  expect due_on(today, :refuse) == :now(:refused) and due_on(today, none) == :now(:unanswered)
  for decision in [some(Decision.refuse), none, some(:allow([survey_period()]))] {
    disabled = LineSpot { ..spot_at(600, decision), is_owner_disabled: true }
    expect due_at(disabled, survey_period(), day(today))
      == :now(if decision == :refuse { :refused } else { :owner_disabled })
  }
}

test "a permission can run to the end of the calendar" {
  forever = Period { first: day("04-05"), last: Date.of(9_999, 12, 31) else never }
  expect due_at(spot_at(600, :allow([forever])), forever, day("04-06")) == :by(forever.last)
}

type DayOfApril = Int where 1 <= it <= 21

test "it agrees with a walk through the calendar" (
  given: [(DayOfApril, DayOfApril); 3],
  day_of_month: DayOfApril,
) {
  periods = given.map(((a, b)) => Period { first: in_april(min(a, b)), last: in_april(max(a, b)) })
  (spot, today) = (spot_at(600, :allow(Dates.of(periods) else never)), in_april(day_of_month))
  var last: Date? = none
  for date in today.through(day("04-18")) {
    if date < day("04-05") or not periods.any(it => it.first <= date <= it.last) { break }
    last = date
  }

  match due_at(spot, survey_period(), today) {
    :by(date) => expect last == date
    :now(_) => expect last is none
  }

  expect (obstacle_to_laying(spot, survey_period(), today) is none)
    == (spot.standing(survey_period()) is :usable and day("04-05") <= today <= day("04-18"))
}
