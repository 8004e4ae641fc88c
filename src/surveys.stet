// Researchers set up surveys, and read how their lines stand.
import calls { Edit, Seen }
import time { Date }
import server/backend { Now, Staff, Tx }
import server/members { Members }
import ../share/period { Period }
import ../share/plan { Plan }
import ../share/sensor { Sensor, count_due_now }
import ../share/spot { LineSpot }
import ../share/survey { Survey }
import ./access
import ./calendar
import ./sensors
import ./state { database, State }

// A survey, and how much would be lost with it.
pub data Summary { id: Text, survey: Survey, spot_count: Int, answer_count: Int, has_log: Bool }

fn Summary.new(db: State, id: Str, survey: Survey, spots: [LineSpot]) -> Summary {
  answer_count = spots.count(spot => spot.answer is not none)
  has_log = db.past_layings.count_under(id) > 0
  Summary { id, survey, spot_count: spots.size, answer_count, has_log }
}

pub data ListedSurvey { summary: Summary, plan: Plan, is_over: Bool, in_ground: Int, due_now: Int }

// Accounts aren't part of the State, so this and `line` don't take `db`.
export query list(staff: Staff, now: Now) -> List<ListedSurvey> {
  list_in(database.state(), database.members(), staff, now)
}

fn list_in(db: State, accounts: Members, staff: Staff, now: Moment) -> List<ListedSurvey> {
  claim succeeds and every listed in result { has_own_plan(listed, db, accounts, staff) }

  today = calendar.today(now)
  access.surveys(db, staff).map(((id, survey)) => {
    spots = access.line_spots(db, accounts, staff, id)
    laid = access.sensors(db, staff, id)
    ListedSurvey {
      summary: Summary(db, id, survey, spots),
      plan: Plan(survey, spots),
      is_over: survey.period.is_over(today),
      in_ground: laid.size,
      due_now: count_due_now(laid, spots, survey.period, today),
    }
  })
}

// Whether the plan is that of the survey as it's saved, with its own spots and answers.
spec fn has_own_plan(listed: ListedSurvey, db: State, accounts: Members, staff: Staff) -> Bool {
  Summary { id, survey, .. } = listed.summary
  db.surveys.row(id) == survey
    and access.line_spots(db, accounts, staff, id) returns spots
    and listed.plan == Plan(survey, spots)
}

// The page works out the plan from this, so that it can try other dates and answers at once.
pub data Line { summary: Summary, spots: List<LineSpot>, sensors: List<Sensor>, today: Date }

export query line(staff: Staff, now: Now, id: Text) -> Line {
  line_in(database.state(), database.members(), staff, now, id)
}

fn line_in(db: State, accounts: Members, staff: Staff, now: Moment, id: Str) -> Line {
  claim succeeds == (db.surveys.row(id) is not none)
  claim if succeeds {
    db.surveys.row(id) == result.summary.survey
      and access.is_whole_line(result.spots, db, accounts, staff, id)
  }

  survey = access.survey(db, staff, id)
  spots = access.line_spots(db, accounts, staff, id)
  Line {
    summary: Summary(db, id, survey, spots),
    spots,
    sensors: access.sensors(db, staff, id),
    today: calendar.today(now),
  }
}

// Returns the new survey's id.
// allow(mass-assignment): a researcher chooses every field of a survey.
export mutation add(_: Staff, edit db: State, edit tx: Tx, survey: Survey) -> Text {
  check_not_over(survey.period, tx.now)
  id = tx.new_id()
  db.surveys.insert(id, survey)
  id
}

// If the change ends any permissions, `confirmed` has to be how many.
// allow(mass-assignment): a researcher chooses every field of a survey.
export mutation update(
  staff: Staff,
  edit db: State,
  now: Now,
  id: Text,
  change: Edit<Survey>,
  confirmed: Int = 0,
) -> Survey {
  // New terms leave the survey with no permissions, and no other change erases an answer.
  claim if succeeds {
    if (old db).surveys.row(id)?.terms() == result.terms() {
      identical(db.answers, (old db).answers)
    } else {
      state.has_only_refusals(db, id)
    }
  }

  saved = access.survey(db, staff, id)
  survey = change.over(saved)
  if survey.period != saved.period { check_not_over(survey.period, now) }
  if not db.spots_fit(id, survey.length) {
    fail calls.invalid("That would leave some spots past the end of the line.", field: "length")
  }

  if survey.start_name != saved.start_name { sensors.check_none_in(db, id) }
  if survey.terms() != saved.terms() {
    ending = access.allowed_spots(db, staff, id)
    if not ending.is_empty() and ending.size != confirmed {
      fail calls.invalid(
        "The number of permissions that this would end has changed. Please try again."
      )
    }

    for spot_id in ending { db.answers.remove(spot_id) }

    prove state.has_only_refusals(db, id)
  }

  db.surveys.put(id, survey)
  survey
}

// allow(mass-assignment): the survey in `seen` is only compared.
export mutation remove(staff: Staff, edit db: State, edit tx: Tx, seen: Seen<Summary>) {
  id = seen.value.id
  spots = access.line_spots(db, tx.members, staff, id)
  sensors.check_none_in(db, id)
  seen.check_unchanged(Summary(db, id, access.survey(db, staff, id), spots))
  db.remove_survey(id)
}

fn check_not_over(period: Period, now: Moment) {
  if period.is_over(calendar.today(now)) { fail calls.invalid("Those dates have already passed.") }
}
