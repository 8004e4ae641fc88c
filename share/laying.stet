// What the crew has to do at each spot, and which of the usable ones need a sensor.
import time { Date }
import ./fewest { count_grows, count_through }
import ./gaps { Stretch, has_next, is_wide_gap }
import ./plan { distances }
import ./sensor { Due, Sensor, distances_of, due_at }
import ./spot { LineSpot }
import ./survey { Distance, Survey, Width }

pub type Task = collect(Sensor, Due) | lay | spare

// Each spot that's usable or has a sensor has a task. Pass this what's saved, and never a trial,
// since a crew will go by it.
pub fn tasks_for(
  survey: Survey,
  spots: [LineSpot],
  sensors: [Sensor],
  today: Date,
) -> Map<Distance, Task> {
  // No sensor is left out, whatever has become of its spot's permission.
  claim every spot in spots {
    if sensors.any(it => it.distance == spot.distance) {
      result.get(spot.distance) is some(:collect(_, _))
    }
  }

  claim every distance, task in result {
    if task is :collect(sensor, due) {
      sensors.has(sensor) and sensor.distance == distance and any spot in spots {
        spot.distance == distance and due == due_at(spot, survey.period, today)
      }
    }
  }

  claim every distance: Distance {
    (result.get(distance) is some(:lay))
      == spots_to_lay(survey, spots, distances_of(sensors), today).has(distance)
  }

  in_ground = Map.of(sensors, it => (it.distance, it))
  to_lay = Set.of(spots_to_lay(survey, spots, distances_of(sensors), today))
  prove every distance: Distance {
    if to_lay.has(distance) { not in_ground.has(distance) }
  }

  var tasks = Map<Distance, Task>()
  for done, spot in spots {
    invariant every i in 0..done {
      if to_lay.has(spots[i].distance) and spots[i].standing(survey.period) is :usable {
        tasks.get(spots[i].distance) is some(:lay)
      }
    }

    if in_ground.get(spot.distance) is some(sensor) {
      tasks[spot.distance] = :collect(sensor, due_at(spot, survey.period, today))
    } else if spot.standing(survey.period) is :usable {
      tasks[spot.distance] = if to_lay.has(spot.distance) { :lay } else { :spare }
    }
  }

  tasks
}

pub fn Task.has_sensor(self) -> Bool { self is :collect(_, _) }

pub fn Task.is_urgent(self) -> Bool { self is :collect(_, :now(_)) }

pub fn Task.serial(self) -> Text {
  if self is :collect(sensor, _) { sensor.serial } else { "" }
}

// The spots that are marked Lay, in order. `occupied` has those with a sensor, usable or not.
fn spots_to_lay(
  survey: Survey,
  spots: [LineSpot],
  occupied: Set<Distance>,
  today: Date,
) -> List<Distance> {
  spec open = distances(spots, survey.period, :usable)
  claim if survey.period.last < today {
    result.is_empty()
  } else {
    is_best(result, survey.length, open, occupied, survey.gap_limit)
  }

  if survey.period.is_over(today) { return [] }
  usable = distances(spots, survey.period, :usable)
  fewest_to_lay(survey.length, usable, occupied, survey.gap_limit)
}

// Going along the line, a spot is passed over if the next is in reach of the last sensor.
fn fewest_to_lay(
  length: Width,
  usable: [Distance],
  occupied: Set<Distance>,
  limit: Width,
) -> List<Distance> {
  claim is_best(result, length, usable, occupied, limit)

  in_order = usable.filter(it => it < length).sorted()
  var chosen = List<Distance>(), reached: Distance = 0
  for i, spot in in_order {
    invariant reached <= (in_order.get(i) else length)
    invariant every it in chosen { usable.has(it) and not occupied.has(it) and it <= reached }

    // Nothing is left open behind the last sensor, and the coming spot is in its reach if any is.
    invariant every point in 0..reached {
      if has_next(usable, point, limit) { is_served(chosen, usable, occupied, point, limit) }
    }

    invariant every j in 0..i {
      in_order[j] <= reached
        or (not occupied.has(in_order[j]) and (in_order.get(i) else length) <= reached + limit)
    }

    // Any other choice takes at least as many spots to get as far.
    invariant every other: [Distance] {
      if is_enough(other, length, usable, occupied, limit) {
        chosen.size <= count_through(other, reached)
          and every end: Int { count_through(chosen, end) <= count_through(other, end) }
      }
    }

    next = in_order.get(i + 1) else length
    if occupied.has(spot) {
      reached = spot
    } else if spot > reached and next - reached > limit {
      spec point = max(reached, spot - limit)
      prove has_next(usable, point, limit)
      prove every other: [Distance] {
        if is_enough(other, length, usable, occupied, limit) {
          every end: Int {
            end < spot or count_through(other, reached) < count_through(other, end)
          }
        }
      } by {
        prove is_served(other, usable, occupied, point, limit)
        prove every end: Int {
          end < spot or count_through(other, reached) < count_through(other, end)
        } by {
          if end >= spot { count_grows(other, reached, end) }
        }
      }

      chosen.push(spot)
      reached = spot
    }
  }

  chosen
}

// ## For the claims

// With the sensors on usable spots, any choice that's enough leaves just the gaps that all the
// usable spots do.
pub proof fn enough_means_the_same_gaps(
  chosen: [Distance],
  laid: [Distance],
  length: Width,
  usable: [Distance],
  occupied: Set<Distance>,
  limit: Width,
  gap: Stretch,
) {
  require is_enough(chosen, length, usable, occupied, limit)
  require every spot: Distance {
    laid.has(spot) == (chosen.has(spot) or (usable.has(spot) and occupied.has(spot)))
  }

  claim is_wide_gap(gap, length, laid, limit) == is_wide_gap(gap, length, usable, limit)

  prove every point in 0..length - limit {
    has_next(laid, point, limit) == has_next(usable, point, limit)
  }

  if is_wide_gap(gap, length, usable, limit) {
    prove gap.from == 0 or has_next(usable, gap.from - 1, limit)
    prove gap.to == length or has_next(usable, gap.to - limit, limit)
  }

  if is_wide_gap(gap, length, laid, limit) {
    prove every spot in usable {
      if gap.surrounds(spot) { has_next(laid, max(gap.from, spot - limit), limit) }
    }
  }
}

// They're enough, and no other choice that's enough has fewer, in all or up to any point. So in a
// tie, each is as far along the line as it can be.
spec fn is_best(
  chosen: [Distance],
  length: Width,
  usable: [Distance],
  occupied: Set<Distance>,
  limit: Width,
) -> Bool {
  is_enough(chosen, length, usable, occupied, limit) and every other: [Distance] {
    if is_enough(other, length, usable, occupied, limit) {
      chosen.size <= other.size
        and every end: Int { count_through(chosen, end) <= count_through(other, end) }
    }
  }
}

// They're empty usable spots, and wherever a usable spot is in reach, so is a sensor once they're
// laid.
spec fn is_enough(
  chosen: [Distance],
  length: Width,
  usable: [Distance],
  occupied: Set<Distance>,
  limit: Width,
) -> Bool {
  chosen.all(spot => usable.has(spot) and not occupied.has(spot))
    and every point in 0..length - limit {
      if has_next(usable, point, limit) { is_served(chosen, usable, occupied, point, limit) }
    }
}

spec fn is_served(
  chosen: [Distance],
  usable: [Distance],
  occupied: Set<Distance>,
  point: Int,
  limit: Width,
) -> Bool {
  any spot in usable {
    point < spot <= point + limit and (chosen.has(spot) or occupied.has(spot))
  }
}
