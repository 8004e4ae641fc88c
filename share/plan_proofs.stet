// What a plan's verdict and figures mean. Nothing calls these, and `stet prove` proves them.
part of plan

// The line is ready exactly when, from anywhere on it, the next usable spot or the far end is
// within the limit.
pub proof fn ready_means_no_wide_gap(survey: Survey, spots: [LineSpot]) {
  claim (Plan(survey, spots).verdict() is :ready) == is_spanned(
    Stretch { from: 0, to: survey.length },
    distances(spots, survey.period, :usable),
    survey.gap_limit,
  )
}

// The line is blocked exactly when it wouldn't be ready even if every unanswered spot were allowed.
// So it's waiting exactly when it isn't ready, and could be.
pub proof fn blocked_means_no_approvals_would_do(survey: Survey, spots: [LineSpot]) {
  claim (Plan(survey, spots).verdict() is :blocked) != is_spanned(
    Stretch { from: 0, to: survey.length },
    distances(spots, survey.period, :usable) + distances(spots, survey.period, :unanswered),
    survey.gap_limit,
  )

  // It's never "blocked in 0 places", and no other line has a red stretch.
  claim (Plan(survey, spots).verdict() is :blocked) == (Plan(survey, spots).holes.size > 0)
}

// Each gap is listed with either spots to ask for or holes, and each hole is listed under a gap.
pub proof fn holes_explain_blocked_gaps(survey: Survey, spots: [LineSpot]) {
  spec plan = Plan(survey, spots)
  claim every gap in plan.gaps { (gap.to_ask is none) == (plan.holes_in(gap).size > 0) }
  claim every hole in plan.holes { any gap in plan.gaps { plan.holes_in(gap).has(hole) } }

  limit = survey.gap_limit
  usable = distances(spots, survey.period, :usable)
  open = distances(spots, survey.period, :unanswered)
  prove every gap in plan.gaps { is_wide_gap(gap.stretch, survey.length, usable, limit) }
  prove every gap in plan.gaps {
    every point in gap.stretch.from..gap.stretch.to - limit {
      if not has_next(open, point, limit) { plan.holes_in(gap).size > 0 }
    }
  } by {
    prove not has_next(usable + open, point, limit)
    prove every hole in plan.holes {
      if hole.from <= point < hole.to - limit { plan.holes_in(gap).has(hole) }
    } by {
      more_sensors_narrow_a_gap(gap.stretch, hole, survey.length, usable, open, limit)
    }
  }

  prove every gap in plan.gaps {
    every hole in plan.holes_in(gap) { gap.to_ask is none }
  } by {
    prove is_wide_gap(hole, survey.length, usable + open, limit)
    prove not has_next(open, hole.from, limit)
    prove gap.stretch.from <= hole.from < gap.stretch.to - limit
    prove if gap.to_ask is some(chosen) { has_next(chosen, hole.from, limit) }
  }

  prove every hole in plan.holes { any gap in plan.gaps { plan.holes_in(gap).has(hole) } } by {
    prove not has_next(usable, hole.from, limit)
    prove every gap in plan.gaps {
      if gap.stretch.from <= hole.from < gap.stretch.to { plan.holes_in(gap).has(hole) }
    } by {
      more_sensors_narrow_a_gap(gap.stretch, hole, survey.length, usable, open, limit)
    }
  }
}
