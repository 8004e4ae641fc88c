// What a plan's verdict and figures mean. Nothing calls these, and `stet prove` proves them.
part of plan

// The line is ready exactly when, from anywhere on it, the next usable spot or the far end is
// within the limit.
pub proof fn ready_means_no_wide_gap(survey: Survey, spots: [LineSpot]) {
  claim (Plan(survey, spots).verdict() is :ready) == is_spanned(
    Stretch { from: 0, to: survey.length },
    distances(spots, survey.period, :usable),
    survey.gap_limit,
  )
}

// The line is blocked exactly when it wouldn't be ready even if every unanswered spot were allowed.
// So it's waiting exactly when it isn't ready, and could be.
pub proof fn blocked_means_no_approvals_would_do(survey: Survey, spots: [LineSpot]) {
  claim (Plan(survey, spots).verdict() is :blocked) != is_spanned(
    Stretch { from: 0, to: survey.length },
    distances(spots, survey.period, :usable) + distances(spots, survey.period, :unanswered),
    survey.gap_limit,
  )

  // It's never "blocked in 0 places", and no other line has a red stretch.
  claim (Plan(survey, spots).verdict() is :blocked) == (Plan(survey, spots).holes.size > 0)
}

// Each gap is listed with either spots to ask for or holes, and each hole is listed under a gap.
pub proof fn holes_explain_blocked_gaps(survey: Survey, spots: [LineSpot]) {
  spec plan = Plan(survey, spots)
  claim every gap in plan.gaps { (gap.to_ask is none) == (plan.holes_in(gap).size > 0) }
  claim every hole in plan.holes {
    any gap in plan.gaps { plan.holes_in(gap).has(hole) }
  }

  limit = survey.gap_limit
  usable = distances(spots, survey.period, :usable)
  open = distances(spots, survey.period, :unanswered)

  // A point with no unanswered spot in reach is in a hole, which the gap's own ends hem in.
  prove every gap in plan.gaps {
    every point in gap.stretch.from..gap.stretch.to - limit {
      if not has_next(open, point, limit) { plan.holes_in(gap).size > 0 }
    }
  } by {
    prove not has_next(usable + open, point, limit)
    prove every hole in plan.holes {
      if hole.from <= point < hole.to - limit { plan.holes_in(gap).has(hole) }
    }
  }

  // No choice of unanswered spots gets past the start of a hole.
  prove every gap in plan.gaps {
    every hole in plan.holes_in(gap) { gap.to_ask is none }
  } by {
    prove not has_next(open, hole.from, limit)
  }

  // Nor does any usable spot, so that's in some gap.
  prove every hole in plan.holes {
    any gap in plan.gaps { plan.holes_in(gap).has(hole) }
  } by {
    prove not has_next(usable, hole.from, limit)
    prove every gap in plan.gaps {
      if gap.stretch.from <= hole.from < gap.stretch.to { plan.holes_in(gap).has(hole) }
    }
  }
}

// "Needs N more approvals" is exact. The flagged spots are N different unanswered ones, allowing
// them would make the line ready, and no fewer unanswered spots would.
pub proof fn approvals_needed_are_exact(survey: Survey, spots: [LineSpot]) {
  spec line = Stretch { from: 0, to: survey.length }
  spec usable = distances(spots, survey.period, :usable)
  spec open = distances(spots, survey.period, :unanswered)
  spec plan = Plan(survey, spots)
  claim runs_across(plan.to_ask(), line) and every spot in plan.to_ask() { open.has(spot) }
  claim if plan.verdict() is :waiting { is_spanned(line, usable + plan.to_ask(), survey.gap_limit) }
  claim every other: [Distance] {
    if other.all(spot => open.has(spot)) and is_spanned(line, usable + other, survey.gap_limit) {
      plan.to_ask().size <= other.size
    }
  }

  limit = survey.gap_limit
  asked_in_each(plan.gaps)
  asked_in_order(plan.gaps)

  // They're enough, since each gap is closed by its own.
  prove every gap in plan.gaps {
    every point in gap.stretch.from..gap.stretch.to - limit {
      if gap.to_ask is not none { has_next(usable + plan.to_ask(), point, limit) }
    }
  } by {
    prove has_next(asked_in(gap), point, limit)
  }

  // No fewer would do, since any other choice needs at least as many inside each gap.
  prove every other: [Distance] {
    if other.all(spot => open.has(spot)) and is_spanned(line, usable + other, limit) {
      plan.to_ask().size <= other.size
    }
  } by {
    prove every gap in plan.gaps { asked_in(gap).size <= count_inside(other, gap.stretch) } by {
      inner_spots_close(gap.stretch, survey.length, usable, open, other, limit)
    }

    asked_add_up(plan.gaps, other)
  }
}

// ## Lemmas

spec fn asked_in(gap: Gap) -> [Distance] { gap.to_ask else [] }

spec fn asked(gaps: [Gap]) -> [Distance] { gaps.flat_map(gap => gap.to_ask else []) }

spec fn count_inside(spots: [Distance], stretch: Stretch) -> Int {
  spots.count(spot => stretch.surrounds(spot))
}

spec fn count_before(spots: [Distance], end: Int) -> Int { spots.count(spot => spot < end) }

spec fn follow_in_order(gaps: [Gap]) -> Bool {
  every j in 0..gaps.size {
    every i in 0..j { gaps[i].stretch.to <= gaps[j].stretch.from }
  }
}

proof fn asked_in_each(gaps: [Gap]) {
  claim every spot in asked(gaps) {
    any gap in gaps { asked_in(gap).has(spot) }
  }

  claim every gap in gaps {
    every spot in asked_in(gap) { asked(gaps).has(spot) }
  }
}

proof fn asked_in_order(gaps: [Gap]) {
  require follow_in_order(gaps) and every gap in gaps { runs_across(asked_in(gap), gap.stretch) }
  claim every j, spot in asked(gaps) {
    every i in 0..j { asked(gaps)[i] < spot }
  }

  if gaps.last() is some(last) {
    earlier = gaps[..gaps.size - 1]
    asked_in_order(earlier)
  }
}

// If some spots would make the line ready, then those of them that are inside a gap close it.
proof fn inner_spots_close(
  gap: Stretch,
  length: Width,
  usable: [Distance],
  open: [Distance],
  other: [Distance],
  limit: Width,
) {
  require is_wide_gap(gap, length, usable, limit) and other.all(spot => open.has(spot))
  require is_spanned(Stretch { from: 0, to: length }, usable + other, limit)
  claim closes(other.filter(spot => gap.surrounds(spot)), gap, open, limit)
}

// No spot is inside two gaps, so what each gap needs can be added up.
proof fn asked_add_up(gaps: [Gap], other: [Distance]) {
  require follow_in_order(gaps)
  require every gap in gaps {
    gap.stretch.from <= gap.stretch.to and asked_in(gap).size <= count_inside(other, gap.stretch)
  }

  claim asked(gaps).size <= count_before(other, gaps.last()?.stretch.to else 0)

  if gaps.last() is some(last) {
    earlier = gaps[..gaps.size - 1]
    asked_add_up(earlier, other)
  }
}
