// A place where a sensor could go.
import ./permission { Answer, Standing }
import ./period { Period }
import ./survey { Distance }

pub type Place = Text
  where not it.is_blank() and it.char_count() <= 200, "Describe the place in up to 200 characters."

// A spot as researchers see it. Landowners are never sent one.
pub data LineSpot {
  key id: Text,
  distance: Distance,
  place: Place,
  owner_id: Text,
  owner_name: Text,
  answer: Answer?,
}

pub fn LineSpot.standing(self, period: Period) -> Standing { permission.standing(@answer, period) }
