// What the crew has to do at each spot, and which of the usable ones need a sensor.
import time { Date }
import ./plan { distances }
import ./sensor { Due, Sensor, due_at }
import ./spot { LineSpot }
import ./survey { Distance, Survey, Width }

pub type Task = collect(Sensor, Due) | lay | spare

// Each spot that's usable or has a sensor has a task. Pass this what's saved, and never a trial,
// since a crew will go by it.
pub fn tasks_for(
  survey: Survey,
  spots: [LineSpot],
  sensors: [Sensor],
  today: Date,
) -> Map<Distance, Task> {
  in_ground = Map.of(sensors, it => (it.distance, it))
  to_lay = Set.of(spots_to_lay(survey, spots, Set.of(in_ground.keys()), today))
  var tasks = Map<Distance, Task>()
  for spot in spots {
    if in_ground.get(spot.distance) is some(sensor) {
      tasks[spot.distance] = :collect(sensor, due_at(spot, survey.period, today))
    } else if spot.standing(survey.period) is :usable {
      tasks[spot.distance] = if to_lay.has(spot.distance) { :lay } else { :spare }
    }
  }

  tasks
}

pub fn Task.has_sensor(self) -> Bool { self is :collect(_, _) }

pub fn Task.is_urgent(self) -> Bool { self is :collect(_, :now(_)) }

pub fn Task.serial(self) -> Text {
  if self is :collect(sensor, _) { sensor.serial } else { "" }
}

// The spots that are marked Lay, in order. `occupied` has those with a sensor, usable or not.
fn spots_to_lay(
  survey: Survey,
  spots: [LineSpot],
  occupied: Set<Distance>,
  today: Date,
) -> List<Distance> {
  if survey.period.is_over(today) { return [] }
  usable = distances(spots, survey.period, :usable)
  fewest_to_lay(survey.length, usable, occupied, survey.gap_limit)
}

// Going along the line, a spot is passed over if the next is in reach of the last sensor.
fn fewest_to_lay(
  length: Width,
  usable: [Distance],
  occupied: Set<Distance>,
  limit: Width,
) -> List<Distance> {
  in_order = usable.filter(it => it < length).sorted()
  var chosen = List<Distance>(), reached: Distance = 0
  for i, spot in in_order {
    next = in_order.get(i + 1) else length
    if occupied.has(spot) {
      reached = spot
    } else if spot > reached and next - reached > limit {
      chosen.push(spot)
      reached = spot
    }
  }

  chosen
}
