// The rules that every change to the State has to keep, by subject. One with a `proved require` is
// proved of every change that the server can make, and all of them are checked as it runs.
// state.tests breaks each one on purpose.
part of state

pub State is saved_state.Stored {
  keeps_members = true
  keeps_jobs = true
  staff_role = Role.researcher.rank()  // The lowest rank for an export that takes `Staff`.

  // This runs after every change, whichever mutation, job or sign-up made it. If a rule is broken,
  // nothing is saved.
  //
  // This and `invariants` each have their first subject written out, since the prover only passes a
  // helper's `proved require` on to the mutations through a function that has one of its own.
  fn rules(before: State, after: State, edit tx: saved_state.Tx) {
    // A new table doesn't compile until it's listed here.
    State {
      names,
      surveys,
      spots,
      answers: _,
      refusals: _,
      asked: _,
      mail_tries: _,
      sensors,
      past_layings,
    } = after

    // What only researchers may change.
    is_researcher = tx.role >= Role.researcher.rank()

    only_own_name = names.all_changes(before.names, (member_id, _, _) => member_id == tx.user_id)
    tx.guard_rule("only researchers can set someone else's name", only_own_name or is_researcher)

    lines_unchanged = surveys.all_changes(before.surveys, (_, _, _) => false)
      and spots.all_changes(before.spots, (_, _, _) => false)
    kept_lines =
      tx.keeps_rule("only researchers change surveys and spots", is_researcher or lines_unchanged)
    proved require kept_lines

    sensors_unchanged = sensors.all_changes(before.sensors, (_, _, _) => false)
      and past_layings.all_changes(before.past_layings, (_, _, _) => false)
    kept_sensors =
      tx.keeps_rule("only researchers lay and collect sensors", is_researcher or sensors_unchanged)
    proved require kept_sensors

    answer_rules(before, after, edit tx)
    refusal_rules(before, after, edit tx)
    sensor_rules(before, after, edit tx)
    log_rules(before, after, edit tx)
  }

  // These are true of all the rows, so a new release also tests those that it starts with.
  fn invariants(before: State, after: State, edit checks: saved_state.Checks) {
    State { names, surveys, spots, .. } = after

    // Where a spot may be, and whose.
    is_on_line = spots.all_new_values(
      before.spots,
      spot => (spot.survey_id, spot.distance),
      ((id, distance)) => surveys.get(id) is some(survey) and distance <= survey.length,
    )
    kept_on_line = checks.keeps_rule("a spot is on the line of a survey", is_on_line)
    proved require kept_on_line

    keeps_spots = surveys.all_changes(before.surveys, (id, _, changed) => match changed {
      some(survey) => after.spots_fit(id, survey.length)
      none => spots.count_by(it => it.survey, id) == 0
    })

    checks.guard_rule("a survey isn't removed or shortened from under its spots", keeps_spots)

    has_owner = spots.all_new_values(before.spots, spot => spot.owner_id, id => names.has(id))
      and names.all_changes(before.names, (id, _, _) => names.has(id) or not after.owns_land(id))
    checks.guard_rule("a spot's owner has an account", has_owner)

    sensor_invariants(before, after, edit checks)
  }
}

// ## Answers

fn answer_rules(before: State, after: State, edit tx: saved_state.Tx) {
  State { surveys, spots, answers, .. } = after

  by_owner = answers.all_changes(before.answers, (id, _, answer) => {
    answer is none or (answer?.owner == tx.user_id and spots.get(id)?.owner_id == tx.user_id)
  })

  kept_by_owner = tx.keeps_rule("nobody but a spot's owner can allow or refuse it", by_owner)
  proved require kept_by_owner

  starts_over = spots.all_changes(before.spots, (id, old_spot, new_spot) => {
    old_spot == new_spot
      or not answers.has(id)
      or (is_refusal(answers.get(id)) and is_same_ground(old_spot, new_spot))
  })

  kept_starts_over = tx.keeps_rule(
    "a spot that changes is unanswered again, unless it's refused and only reworded",
    starts_over,
  )
  proved require kept_starts_over

  permissions_end = surveys.all_changes(before.surveys, (id, old_survey, survey) => {
    not has_new_terms(old_survey, survey) or has_only_refusals(after, id)
  })

  kept_permissions_end =
    tx.keeps_rule("no permission outlasts its survey's start or description", permissions_end)
  proved require kept_permissions_end

  erased_for_cause = answers.all_changes(before.answers, (id, old_answer, answer) => {
    old_answer is none
      or answer is not none
      or spots.get(id) != before.spots.get(id)
      or (spots.get(id) is some(spot)
        and has_new_terms(before.surveys.get(spot.survey_id), surveys.get(spot.survey_id)))
  })

  kept_for_cause =
    tx.keeps_rule("an answer is only erased if its spot or its terms change", erased_for_cause)
  proved require kept_for_cause
}

// ## Refusals

fn refusal_rules(before: State, after: State, edit tx: saved_state.Tx) {
  State { surveys, spots, answers, refusals, .. } = after

  only_erased_off_ground = answers.all_changes(before.answers, (id, old_answer, answer) => {
    answer is not none
      or not is_refusal(old_answer)
      or not is_same_ground(before.spots.get(id), spots.get(id))
  })

  kept_on_ground =
    tx.keeps_rule("a refusal stays while its spot's distance and owner do", only_erased_off_ground)
  proved require kept_on_ground

  is_remembered = spots.all_changes(before.spots, (id, old_spot, new_spot) => {
    not is_refusal(before.answers.get(id)) or is_same_ground(old_spot, new_spot) or match old_spot {
      some(left) =>
        not surveys.has(left.survey_id) or refusals.get(left.ground()) == before.answers.get(id)
      none => true
    }
  })

  kept_remembered = tx.keeps_rule("a refusal is remembered when its spot goes", is_remembered)
  proved require kept_remembered

  were_given = refusals.all_changes(before.refusals, (ground, _, refusal) => {
    refusal is none or (is_refusal(refusal) and refusal == before.answer_on(ground))
  })

  kept_given = tx.keeps_rule("only a refusal that was given there is remembered", were_given)
  proved require kept_given

  ended_by_owner = refusals.all_changes(before.refusals, (ground, _, refusal) => {
    (survey_id, _, owner_id) = ground
    refusal is not none
      or not surveys.has(survey_id)
      or (owner_id == tx.user_id and after.answer_on(ground) is not none)
  })

  kept_ended_by_owner = tx.keeps_rule(
    "a remembered refusal only ends with its owner's answer or its survey",
    ended_by_owner,
  )
  proved require kept_ended_by_owner

  not_taken_over = spots.all_changes(before.spots, (_, old_spot, new_spot) => match new_spot {
    some(spot) if spot.owner_id == tx.user_id and not is_same_ground(old_spot, new_spot) =>
      after.refusals_by_others(spot).is_empty()
    else => true
  })

  kept_not_taken_over =
    tx.keeps_rule("nobody gives themselves a spot where someone else has refused", not_taken_over)
  proved require kept_not_taken_over
}

// ## Sensors in the ground

fn sensor_rules(before: State, after: State, edit tx: saved_state.Tx) {
  State { surveys, spots, sensors, past_layings, .. } = after

  is_collected = sensors.all_changes(before.sensors, ((survey_id, _), old_laying, laying) => {
    match old_laying {
      some(left) => laying is none and past_layings.get((survey_id, left.id))?.laying == left
      none => true
    }
  })

  kept_collected =
    tx.keeps_rule("a sensor's record only changes by being logged as collected", is_collected)
  proved require kept_collected

  only_empty_spots_move = spots.all_changes(before.spots, (_, old_spot, new_spot) => {
    match old_spot {
      some(left) => new_spot?.position() == left.position() or not sensors.has(left.position())
      none => true
    }
  })

  kept_spots =
    tx.keeps_rule("a spot isn't moved or removed from under a sensor", only_empty_spots_move)
  proved require kept_spots

  only_empty_lines_move = surveys.all_changes(before.surveys, (id, old_survey, survey) => {
    old_survey is none
      or old_survey?.start_name == survey?.start_name
      or sensors.count_under(id) == 0
  })

  kept_starts = tx.keeps_rule(
    "a survey with a sensor isn't deleted, and keeps its start",
    only_empty_lines_move,
  )
  proved require kept_starts
}

// ## The log of collected sensors

fn log_rules(before: State, after: State, edit tx: saved_state.Tx) {
  State { surveys, past_layings, .. } = after

  log_lasts = past_layings.all_changes(before.past_layings, ((survey_id, _), old_row, new_row) => {
    match new_row {
      some(row) =>
        old_row is none and before.sensors.get((survey_id, row.laying.distance)) == row.laying
      none => not surveys.has(survey_id)
    }
  })

  kept_log =
    tx.keeps_rule("the log has only real layings, and lasts as long as its survey", log_lasts)
  proved require kept_log

  names_owner = past_layings.all_changes(before.past_layings, (key, _, new_row) => {
    (survey_id, laying_id) = key
    match new_row {
      some(row) => laying_id == row.laying.id
        and before.spots.find(it => it.position, (survey_id, row.laying.distance))
          is some((_, spot))
        and row.owner_id == spot.owner_id
      none => true
    }
  })

  kept_owner = tx.keeps_rule("a laying is logged once, for its spot's present owner", names_owner)
  proved require kept_owner
}

// ## Where a sensor may be on record

fn sensor_invariants(before: State, after: State, edit checks: saved_state.Checks) {
  State { spots, sensors, past_layings, .. } = after

  is_at_spot = sensors.all_changes(before.sensors, (position, _, laying) => {
    (_, distance) = position
    laying is none
      or (laying?.distance == distance and spots.find(it => it.position, position) is not none)
  })

  checks.guard_rule("a sensor is at a spot", is_at_spot)

  has_left = past_layings.all_changes(before.past_layings, ((survey_id, _), _, new_row) => {
    match new_row {
      some(row) => sensors.get((survey_id, row.laying.distance))?.id != row.laying.id
      none => true
    }
  })

  was_never_logged = sensors.all_changes(before.sensors, ((survey_id, _), _, new_laying) => {
    match new_laying {
      some(laying) => not past_layings.has((survey_id, laying.id))
      none => true
    }
  })

  kept_apart =
    checks.keeps_rule("a laying that's logged isn't in the ground", has_left and was_never_logged)
  proved require kept_apart
}

// ## What the rules ask

// Only the rules may call this, as main.stet claims.
fn is_refusal(answer: Private<Answer>?) -> Bool {
  stored = answer else return false
  stored.read(private_rows.read_as(stored.owner))?.decision is some(:refuse)
}

// As with is_refusal, only the rules and claims may call this.
pub fn has_only_refusals(db: State, survey_id: Str) -> Bool {
  claim result == every id: Text {
    if db.spots.row(id)?.survey_id == survey_id {
      db.answers.row(id) is none or is_refusal(db.answers.row(id))
    }
  }

  ids = db.spots.all_with_key(it => it.survey, survey_id).keys()
  ids.all(id => not db.answers.has(id) or is_refusal(db.answers.get(id)))
}

fn has_new_terms(old_survey: Survey?, survey: Survey?) -> Bool {
  old_survey is some(a)
    and survey is some(b)
    and (a.start_name != b.start_name or a.purpose != b.purpose)
}

// Whether both are the same point of the same person's land, however they're described.
fn is_same_ground(one: Spot?, other: Spot?) -> Bool {
  one is some(a)
    and other is some(b)
    and a.survey_id == b.survey_id
    and a.distance == b.distance
    and a.owner_id == b.owner_id
}

// What's in `answers` for the spot on this ground, if there is one.
fn State.answer_on(self, ground: Ground) -> Private<Answer>? {
  (survey_id, distance, _) = ground
  (id, spot) = try @spots.find(it => it.position, (survey_id, distance))
  if spot.ground() == ground { @answers.get(id) } else { none }
}
