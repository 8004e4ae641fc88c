// What the crew has to do at each spot, and which of the usable ones need a sensor.
import time { Date }
import ./fewest { count_grows, count_through }
import ./gaps { has_next }
import ./plan { distances }
import ./sensor { Due, Sensor, due_at }
import ./spot { LineSpot }
import ./survey { Distance, Survey, Width }

pub type Task = collect(Sensor, Due) | lay | spare

// Each spot that's usable or has a sensor has a task. Pass this what's saved, and never a trial,
// since a crew will go by it.
pub fn tasks_for(
  survey: Survey,
  spots: [LineSpot],
  sensors: [Sensor],
  today: Date,
) -> Map<Distance, Task> {
  in_ground = Map.of(sensors, it => (it.distance, it))
  to_lay = Set.of(spots_to_lay(survey, spots, Set.of(in_ground.keys()), today))
  var tasks = Map<Distance, Task>()
  for spot in spots {
    if in_ground.get(spot.distance) is some(sensor) {
      tasks[spot.distance] = :collect(sensor, due_at(spot, survey.period, today))
    } else if spot.standing(survey.period) is :usable {
      tasks[spot.distance] = if to_lay.has(spot.distance) { :lay } else { :spare }
    }
  }

  tasks
}

pub fn Task.has_sensor(self) -> Bool { self is :collect(_, _) }

pub fn Task.is_urgent(self) -> Bool { self is :collect(_, :now(_)) }

pub fn Task.serial(self) -> Text {
  if self is :collect(sensor, _) { sensor.serial } else { "" }
}

// The spots that are marked Lay, in order. `occupied` has those with a sensor, usable or not.
fn spots_to_lay(
  survey: Survey,
  spots: [LineSpot],
  occupied: Set<Distance>,
  today: Date,
) -> List<Distance> {
  spec open = distances(spots, survey.period, :usable)
  claim if survey.period.last < today {
    result.is_empty()
  } else {
    is_best(result, survey.length, open, occupied, survey.gap_limit)
  }

  if survey.period.is_over(today) { return [] }
  usable = distances(spots, survey.period, :usable)
  fewest_to_lay(survey.length, usable, occupied, survey.gap_limit)
}

// Going along the line, a spot is passed over if the next is in reach of the last sensor.
fn fewest_to_lay(
  length: Width,
  usable: [Distance],
  occupied: Set<Distance>,
  limit: Width,
) -> List<Distance> {
  claim is_best(result, length, usable, occupied, limit)

  in_order = usable.filter(it => it < length).sorted()
  var chosen = List<Distance>(), reached: Distance = 0
  for i, spot in in_order {
    invariant reached <= (in_order.get(i) else length)
    invariant every it in chosen { usable.has(it) and not occupied.has(it) and it <= reached }

    // Nothing is left open behind the last sensor, and the coming spot is in its reach if any is.
    invariant every point in 0..reached {
      if has_next(usable, point, limit) { is_served(chosen, usable, occupied, point, limit) }
    }

    invariant every j in 0..i {
      in_order[j] <= reached
        or (not occupied.has(in_order[j]) and (in_order.get(i) else length) <= reached + limit)
    }

    // Any other choice takes at least as many spots to get as far.
    invariant every other: [Distance] {
      if is_enough(other, length, usable, occupied, limit) {
        chosen.size <= count_through(other, reached)
          and every end: Int { count_through(chosen, end) <= count_through(other, end) }
      }
    }

    next = in_order.get(i + 1) else length
    if occupied.has(spot) {
      reached = spot
    } else if spot > reached and next - reached > limit {
      spec point = max(reached, spot - limit)
      prove has_next(usable, point, limit)
      prove every other: [Distance] {
        if is_enough(other, length, usable, occupied, limit) {
          every end: Int {
            end < spot or count_through(other, reached) < count_through(other, end)
          }
        }
      } by {
        prove is_served(other, usable, occupied, point, limit)
        prove every end: Int {
          end < spot or count_through(other, reached) < count_through(other, end)
        } by {
          if end >= spot { count_grows(other, reached, end) }
        }
      }

      chosen.push(spot)
      reached = spot
    }
  }

  chosen
}

// ## For the claims

// They're enough, and no other choice that's enough has fewer, in all or up to any point. So in a
// tie, each is as far along the line as it can be.
spec fn is_best(
  chosen: [Distance],
  length: Width,
  usable: [Distance],
  occupied: Set<Distance>,
  limit: Width,
) -> Bool {
  is_enough(chosen, length, usable, occupied, limit) and every other: [Distance] {
    if is_enough(other, length, usable, occupied, limit) {
      chosen.size <= other.size
        and every end: Int { count_through(chosen, end) <= count_through(other, end) }
    }
  }
}

// They're empty usable spots, and wherever a usable spot is in reach, so is a sensor once they're
// laid.
spec fn is_enough(
  chosen: [Distance],
  length: Width,
  usable: [Distance],
  occupied: Set<Distance>,
  limit: Width,
) -> Bool {
  chosen.all(spot => usable.has(spot) and not occupied.has(spot))
    and every point in 0..length - limit {
      if has_next(usable, point, limit) { is_served(chosen, usable, occupied, point, limit) }
    }
}

spec fn is_served(
  chosen: [Distance],
  usable: [Distance],
  occupied: Set<Distance>,
  point: Int,
  limit: Width,
) -> Bool {
  any spot in usable {
    point < spot <= point + limit and (chosen.has(spot) or occupied.has(spot))
  }
}
