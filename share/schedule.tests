import ./period { day, days }
import ./plan { short_line, spot_at }

// The short line, for April 5 to 18, needs all three of these spots.
fn with_middle(available: Period) -> List<LineSpot> {
  all_year = days("01-01", "12-31")
  [
    spot_at(200, :allow([all_year])),
    spot_at(500, :allow([available])),
    spot_at(800, :allow([all_year])),
  ]
}

test "the dates move as little as they can, in either direction" {
  today = day("03-01")
  expect better_period(short_line(), with_middle(days("05-01", "06-30")), today)
    == days("05-01", "05-14")
  expect better_period(short_line(), with_middle(days("01-01", "04-10")), today)
    == days("03-28", "04-10")
}

test "no dates are suggested that have begun, are too few, or are no better" {
  expect better_period(short_line(), with_middle(days("01-01", "04-10")), day("03-29")) is none
  expect better_period(short_line(), with_middle(days("05-01", "05-13")), day("03-01")) is none
  expect better_period(short_line(), with_middle(days("01-01", "12-31")), day("03-01")) is none
  expect better_period(short_line(), [], day("03-01")) is none
}

test "no dates are suggested for the sake of a disabled owner's permission" {
  var spots = with_middle(days("05-01", "06-30"))
  spots[1].is_owner_disabled = true
  expect better_period(short_line(), spots, day("03-01")) is none
}

test "a survey whose dates have passed is offered new ones, even if its line was ready" {
  expect better_period(short_line(), with_middle(days("01-01", "12-31")), day("04-19"))
    == days("04-19", "05-02")
}

type Small = Int where 0 <= it <= 30

fn from_march(offset: Int) -> Date { day("03-20").plus_days(offset) else never }

test "it finds the same dates as trying every day does" (
  answers: [(Small, Small)?; 7],
  elapsed: Small,
) {
  var spots = List<LineSpot>()
  for i, answer in answers {
    allowed = answer.map(((first, extra)) => Period {
      first: from_march(first),
      last: from_march(first + extra),
    })

    spots.push(spot_at(125 * (i + 1), allowed.map(it => permission.Decision.allow([it]))))
  }

  survey = Survey { ..short_line(), period: days("04-05", "04-07") }
  var best: Period? = none, best_rank = (shortfall(survey, spots), 0)

  // Dates that have passed are no use, however well the line stood then.
  if day("04-07") < from_march(elapsed) { best_rank = ((Int.max_value(), 0), 0) }
  for start in from_march(elapsed).through(from_march(65)) {
    period = survey.period.starting_on(start) else never
    rank =
      (shortfall(Survey { ..survey, period }, spots), time.days_between(day("04-05"), start).abs())
    if rank < best_rank { (best, best_rank) = (period, rank) }
  }

  expect better_period(survey, spots, from_march(elapsed)) == best
}
