// A place where a sensor could go.
import ./permission { Answer, Standing, standing_ignoring_account }
import ./period { Period }
import ./survey { Distance }

pub type Place = Text
  where not it.is_blank() and it.char_count() <= 200, "Describe the place in up to 200 characters."

pub data Refusal { owner_name: Text, given_at: Moment }

// A spot as researchers see it. Landowners are never sent one.
pub data LineSpot {
  key id: Text,
  distance: Distance,
  place: Place,
  owner_id: Text,
  owner_name: Text,
  is_owner_disabled: Bool,
  answer: Answer?,
  refused_by_others: List<Refusal> = [],  // At this distance, with the oldest first.
}

pub fn LineSpot.standing(self, period: Period) -> Standing {
  claim (result is :owner_disabled)
    == (@is_owner_disabled and @answer?.decision is not some(:refuse))
  claim result is :owner_disabled
    or result == standing_ignoring_account(@answer, period).if_enabled()

  // Someone who can't sign in to withdraw or to answer is neither counted on nor suggested.
  claim if result is :usable | :unanswered { not @is_owner_disabled }

  by_answer = standing_ignoring_account(@answer, period).if_enabled()
  if @is_owner_disabled and by_answer is not :refused { :owner_disabled } else { by_answer }
}
