// What an owner can answer, and what that means for a survey period.
import json { Json }
import ./period { Period, covers }
import ./survey { Note }

pub const max_periods = 20

pub type Dates = List<Period> where 1 <= it.size <= max_periods, "Give from 1 to 20 sets of dates."

pub type Decision = allow(Dates) | refuse

pub data Answer { decision: Decision, note: Note, given_at: Moment }

// Whoever may see a saved answer sees all of it.
pub Answer is Json

pub fn allowed_periods(answer: Answer?) -> List<Period> {
  if answer?.decision is some(:allow(dates)) { dates } else { [] }
}

// How a spot stands for a period. `other_dates` is for one that's allowed, but not for all of it.
pub type Standing = usable | unanswered | other_dates | refused | owner_disabled

// The same, as far as an answer alone can tell.
pub type AnswerStanding = usable | unanswered | other_dates | refused

// How the spot stands while its owner's account is enabled.
pub fn AnswerStanding.if_enabled(self) -> Standing {
  claim result.name == @name

  match self {
    :usable => :usable
    :unanswered => :unanswered
    :other_dates => :other_dates
    :refused => :refused
  }
}

// LineSpot.standing also goes by whether the owner is disabled.
pub fn standing_ignoring_account(answer: Answer?, period: Period) -> AnswerStanding {
  claim (result is :unanswered) == (answer is none)
  claim (result is :refused) == (answer?.decision is some(:refuse))
  claim (result is :usable)
    == (answer is some(given) and given.decision is :allow(dates) and covers(dates, period))

  // No sensor is counted on for a day that the owner didn't agree to.
  claim if result is :usable {
    every day in period.first.day_number()..=period.last.day_number() {
      answer is some(given) and given.decision is :allow(dates) and any allowed in dates {
        allowed.first.day_number() <= day <= allowed.last.day_number()
      }
    }
  }

  match answer?.decision {
    none => :unanswered
    some(:refuse) => :refused
    some(:allow(dates)) => if covers(dates, period) { :usable } else { :other_dates }
  }
}
