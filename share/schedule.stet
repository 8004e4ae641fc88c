// Looking for dates that suit the owners better.
import time { Date }
import ./period { Period }
import ./permission { allowed_periods }
import ./plan { Plan }
import ./spot { LineSpot }
import ./survey { Survey }

// The best period of the same length that starts today or later, or none if no such period does
// better than the survey's own. Of several that are as good, it's the one that moves least. Any
// period does better than one that's over.
pub fn better_period(survey: Survey, spots: [LineSpot], today: Date) -> Period? {
  best = try worth_trying(survey.period, spots, today).min_by(period => {
    days_moved = time.days_between(survey.period.first, period.first).abs()
    (shortfall(Survey { ..survey, period }, spots), days_moved, period.first)
  })

  is_better = shortfall(Survey { ..survey, period: best }, spots) < shortfall(survey, spots)
  if is_better or survey.period.is_over(today) { best } else { none }
}

// The meters that are blocked, and if there are none, the approvals that are still needed.
fn shortfall(survey: Survey, spots: [LineSpot]) -> (Int, Int) {
  plan = Plan(survey, spots)
  blocked = plan.holes.sum(hole => hole.width())
  (blocked, if blocked == 0 { plan.to_ask().size } else { 0 })
}

// Any other period can slide toward the current one without losing a spot, until it meets today or
// the edge of a permission. So only those that are at such an edge need trying.
fn worth_trying(current: Period, spots: [LineSpot], today: Date) -> List<Period> {
  var starts = Set.of([today])
  for allowed in spots.flat_map(spot => allowed_periods(spot.answer)) {
    starts.add(allowed.first)
    if allowed.last.plus_days(1 - current.day_count()) is some(latest) { starts.add(latest) }
  }

  var periods = List<Period>()
  for start in starts {
    if start >= today and current.starting_on(start) is some(period) { periods.push(period) }
  }

  periods
}
