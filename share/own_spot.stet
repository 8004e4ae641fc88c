// A spot as its owner sees it.
import ./permission { Answer }

pub data OwnSpot { key id: Text, distance: Int, place: Text, answer: Answer? }

// The spots that one answer is for. A `where` is tested as the call is read, so a long list of
// repeats is dropped at once, and isn't held while it waits for a transaction.
pub type ChosenSpots = List<OwnSpot>
  where has_no_repeats(it), "An answer can only name each spot once."

fn has_no_repeats(spots: [OwnSpot]) -> Bool {
  claim result == every j in 0..spots.size {
    every i in 0..j { spots[i].id != spots[j].id }
  }

  var ids = Set<Str>()
  for spot in spots {
    if not ids.add(spot.id) { return false }
  }

  true
}
