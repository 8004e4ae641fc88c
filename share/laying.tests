import ./gaps { wide_gaps }
import ./period { day, days }
import ./plan { short_line, spot_at }

fn allowed(distance: Distance) -> LineSpot { spot_at(distance, :allow([days("04-01", "04-30")])) }

fn to_lay(spots: [LineSpot], occupied: [Distance], today: Str = "04-06") -> List<Distance> {
  spots_to_lay(Survey { ..short_line(), gap_limit: 400 }, spots, Set.of(occupied), day(today))
}

test "the sensors that are in the ground count, until the survey is over" {
  spots = [allowed(650), allowed(300), allowed(600), allowed(350)]
  expect to_lay(spots, [], today: each("03-01", "04-06", "04-18")) == [350, 650]
  expect to_lay(spots, [300]) == [650]
  expect to_lay(spots, [300, 600]) == []
  expect to_lay(spots, [], today: "04-19") == []
}

test "a sensor on a spot that isn't usable doesn't count" {
  spots = [allowed(300), allowed(350), spot_at(600, :refuse), allowed(650)]
  expect to_lay(spots, [300, 600]) == [650]
}

test "a gap that can't be closed is left no wider than it has to be" {
  expect to_lay([allowed(300), allowed(350)], [300]) == [350]
  expect to_lay([allowed(0), allowed(800), allowed(900), allowed(1_000)], []) == [800]
  expect to_lay([], []) == []
}

// Each bit says whether there's a spot at one of the meters from 0 to 7.
fn spots_in(bits: Int) -> List<Distance> {
  var spots = List<Distance>()
  for meter in 0..=7 {
    if (bits >> meter) & 1 == 1 { spots.push(meter) }
  }

  spots
}

test "on every line of 7 m, it chooses what trying each subset does" {
  set_time_limit(2m)
  limit: Width = each(1, 2, 3, 6)
  gaps_of = List.filled_by(256, bits => wide_gaps(7, spots_in(bits), limit))
  for usable in 0..256 {
    for occupied in 0..256 {
      if occupied & usable != occupied { continue }
      var enough = List<List<Distance>>()
      for subset in 0..256 {
        if subset & usable & ~occupied == subset and gaps_of[subset | occupied] == gaps_of[usable] {
          enough.push(spots_in(subset))
        }
      }

      chosen = fewest_to_lay(7, spots_in(usable), Set.of(spots_in(occupied)), limit)
      expect enough.has(chosen)
      for other in enough {
        expect chosen.size <= other.size
        if other.size == chosen.size {
          for i, spot in other { expect spot <= chosen[i] }
        }
      }
    }
  }
}
