import ./period { days }

pub fn answered(decision: Decision) -> Answer {
  Answer { decision, note: "", given_at: Moment.epoch() }
}

test "only a permission for the whole period makes a spot usable" {
  survey = days("04-05", "04-18")
  expect standing_ignoring_account(none, survey) is :unanswered
  expect standing_ignoring_account(answered(:refuse), survey) is :refused
  expect standing_ignoring_account(answered(:allow([days("04-05", "04-17")])), survey)
    is :other_dates
  expect standing_ignoring_account(answered(:allow([days("04-05", "04-18")])), survey) is :usable
}
