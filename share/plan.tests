import ./period { days }
import ./permission { Decision, answered }

pub fn short_line() -> Survey {
  Survey {
    name: "Short line",
    start_name: "West",
    end_name: "East",
    length: 1_000,
    gap_limit: 300,
    period: days("04-05", "04-18"),
  }
}

pub fn spot_at(distance: Distance, decision: Decision?) -> LineSpot {
  answer = decision.map(it => answered(it))
  LineSpot {
    id: "{distance}",
    distance,
    place: "A field",
    owner_id: "ann",
    owner_name: "Ann",
    is_owner_disabled: false,
    answer,
  }
}

fn spots_that_are(standings: [(Distance, Standing)]) -> List<LineSpot> {
  standings.map(((distance, standing)) => match standing {
    :usable => spot_at(distance, :allow([days("04-01", "04-30")]))
    :other_dates => spot_at(distance, :allow([days("04-06", "04-30")]))
    :refused => spot_at(distance, :refuse)
    :unanswered => spot_at(distance, none)
    :owner_disabled => LineSpot {
      ..spot_at(distance, :allow([days("04-01", "04-30")])),
      is_owner_disabled: true,
    }
  })
}

test "a line with no spots is one hole" {
  plan = Plan(short_line(), [])
  expect plan.verdict() is :blocked and plan.holes == [Stretch { from: 0, to: 1_000 }]
}

test "the middle spot decides whether the line is ready, waiting or blocked" {
  (middle, verdict) = each(
    (Standing.usable, Verdict.ready),
    (Standing.unanswered, Verdict.waiting),
    (Standing.other_dates, Verdict.blocked),
    (Standing.refused, Verdict.blocked),
    (Standing.owner_disabled, Verdict.blocked),
  )
  spots = spots_that_are([(200, :usable), (500, middle), (800, :usable)])
  expect Plan(short_line(), spots).verdict() == verdict
}

test "one blocked gap doesn't hide what would close another" {
  plan = Plan(
    short_line(),
    spots_that_are([
      (900, :refused), (100, :unanswered), (250, :unanswered), (500, :usable), (600, :unanswered),
    ]),
  )
  expect plan.gaps.map(gap => gap.stretch.width()) == [500, 500]
  expect plan.to_ask() == [250] and plan.holes == [Stretch { from: 600, to: 1_000 }]
}

// Spots at every 100 m, from one end of the line to the other.
fn evenly(standings: [Standing]) -> List<LineSpot> {
  var placed = List<(Distance, Standing)>()
  for i, standing in standings { placed.push((i * 100, standing)) }
  spots_that_are(placed)
}

test "a gap is blocked exactly when it has a hole in it" (standings: [Standing; 11]) {
  plan = Plan(short_line(), evenly(standings))
  for gap in plan.gaps {
    has_hole = plan.holes.any(hole => gap.stretch.from <= hole.from and hole.to <= gap.stretch.to)
    expect has_hole == (gap.to_ask is none)
  }

  expect plan.holes.is_empty() == (plan.verdict() is not :blocked)
}

test "a spot is critical exactly when refusing it changes the holes" (standings: [Standing; 11]) {
  spots = evenly(standings)
  for i, spot in spots {
    var refused = copy spots
    refused[i].answer = answered(:refuse)
    is_missed = Plan(short_line(), refused).holes != Plan(short_line(), spots).holes
    expect critical_spots(short_line(), spots).has(spot.distance) == is_missed
  }
}

test "a waiting line is ready once the suggested spots are allowed" (standings: [Standing; 11]) {
  var spots = evenly(standings)
  plan = Plan(short_line(), spots)
  for edit spot in spots {
    if plan.to_ask().has(spot.distance) { spot.answer = answered(:allow([short_line().period])) }
  }

  expect (Plan(short_line(), spots).verdict() is :ready) == (plan.verdict() is not :blocked)
}
