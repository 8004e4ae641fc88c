// Researchers set up surveys.
import calls
import time { Date }
import server/backend { Now, Staff, Tx }
import ../share/period { Period }
import ../share/spot { LineSpot }
import ../share/survey { Survey }
import ./access
import ./calendar
import ./state { State }

pub data ListedSurvey { key id: Text, survey: Survey }

export query list(staff: Staff, db: State) -> List<ListedSurvey> {
  access.surveys(db, staff).map(((id, survey)) => ListedSurvey { id, survey })
}

pub data Line { survey: Survey, spots: List<LineSpot>, today: Date }

export query line(staff: Staff, db: State, now: Now, id: Text) -> Line {
  survey = access.survey(db, staff, id)
  Line { survey, spots: access.line_spots(db, staff, id), today: calendar.today(now) }
}

// Returns the new survey's id.
// allow(mass-assignment): a researcher chooses every field of a survey.
export mutation add(_: Staff, edit db: State, edit tx: Tx, survey: Survey) -> Text {
  check_not_over(survey.period, tx.now)
  id = tx.new_id()
  db.surveys.insert(id, survey)
  id
}

fn check_not_over(period: Period, now: Moment) {
  if period.is_over(calendar.today(now)) { fail calls.invalid("Those dates have already passed.") }
}
