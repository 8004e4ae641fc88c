// Which of the usable spots need a sensor.
import time { Date }
import ./plan { distances }
import ./spot { LineSpot }
import ./survey { Distance, Survey, Width }

// The spots that are marked Lay, in order. `occupied` has those with a sensor, usable or not.
pub fn spots_to_lay(
  survey: Survey,
  spots: [LineSpot],
  occupied: Set<Distance>,
  today: Date,
) -> List<Distance> {
  if survey.period.is_over(today) { return [] }
  usable = distances(spots, survey.period, :usable)
  fewest_to_lay(survey.length, usable, occupied, survey.gap_limit)
}

// Going along the line, a spot is passed over if the next is in reach of the last sensor.
fn fewest_to_lay(
  length: Width,
  usable: [Distance],
  occupied: Set<Distance>,
  limit: Width,
) -> List<Distance> {
  in_order = usable.filter(it => it < length).sorted()
  var chosen = List<Distance>(), reached: Distance = 0
  for i, spot in in_order {
    next = in_order.get(i + 1) else length
    if occupied.has(spot) {
      reached = spot
    } else if spot > reached and next - reached > limit {
      chosen.push(spot)
      reached = spot
    }
  }

  chosen
}
