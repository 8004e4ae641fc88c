// The gaps that sensors leave along a line.
import ./survey { Distance, Width }

pub data Stretch { from: Distance, to: Distance }

pub fn Stretch.width(self) -> Int { @to - @from }

pub fn Stretch.surrounds(self, distance: Distance) -> Bool { @from < distance < @to }

// How many sensors a bare stretch would take, if they could go anywhere.
pub fn Stretch.sensors_needed(self, limit: Width) -> Int { @width().ceil_div(limit) - 1 }

// Where to put the first new spot in a hole. The `listed` distances have spots already.
pub fn first_new_spot(hole: Stretch, listed: [Distance], limit: Width) -> Int? {
  require hole.width() > limit

  // It's free and in reach of the hole's start, and there's none only if no point is.
  claim if result is some(chosen) {
    hole.from < chosen <= hole.from + limit and is_free(listed, chosen)
  }

  claim if result is none {
    every point in hole.from + 1..=hole.from + limit { not is_free(listed, point) }
  }

  // If one new spot could close the hole, this one does.
  claim every point in hole.to - limit..=hole.from + limit {
    if is_free(listed, point) { result is some(chosen) and hole.to - chosen <= limit }
  }

  evenly_spaced = hole.from + hole.width() / (hole.sensors_needed(limit) + 1)
  if is_free(listed, evenly_spaced) { return evenly_spaced }
  for point in reverse hole.from + 1..=hole.from + limit {
    if is_free(listed, point) { return point }
  }

  none
}

fn is_free(listed: [Distance], point: Int) -> Bool { listed.all(it => it != point) }

// The limit, put without mention of gaps or order: from anywhere on the stretch, it's no further
// than `limit` to the next sensor or to the far end.
pub spec fn is_spanned(stretch: Stretch, sensors: [Distance], limit: Width) -> Bool {
  every point in stretch.from..stretch.to - limit { has_next(sensors, point, limit) }
}

pub spec fn has_next(sensors: [Distance], point: Int, limit: Width) -> Bool {
  any sensor in sensors { point < sensor <= point + limit }
}

// The gaps that are wider than `limit`, in order, including those at both ends of the line.
pub fn wide_gaps(length: Width, sensors: [Distance], limit: Width) -> List<Stretch> {
  claim result.is_empty() == is_spanned(Stretch { from: 0, to: length }, sensors, limit)
  claim every gap in result { is_wide_gap(gap, length, sensors, limit) }

  // They're in order and don't overlap, so none is listed twice.
  claim are_in_order(result)

  // None is missed.
  claim every point in 0..length - limit {
    has_next(sensors, point, limit) or any gap in result { gap.from <= point < gap.to - limit }
  }

  in_order = sensors.sorted()
  var gaps = List<Stretch>(), previous: Distance = 0
  for i, sensor in in_order {
    invariant previous == if i == 0 { 0 } else { in_order[i - 1] }
    invariant every gap in gaps { is_wide_gap(gap, length, sensors, limit) }

    if sensor >= length { break }
    if sensor - previous > limit { gaps.push(Stretch { from: previous, to: sensor }) }
    previous = sensor
  }

  if length - previous > limit { gaps.push(Stretch { from: previous, to: length }) }

  prove if gaps.size > 0 {
    is_wide_gap(gaps[0], length, sensors, limit) and not has_next(sensors, gaps[0].from, limit)
  }

  gaps
}

pub spec fn is_wide_gap(gap: Stretch, length: Width, sensors: [Distance], limit: Width) -> Bool {
  gap.to - gap.from > limit
    and gap.to <= length
    and (gap.from == 0 or sensors.has(gap.from))
    and (gap.to == length or sensors.has(gap.to))
    and every sensor in sensors { sensor <= gap.from or sensor >= gap.to }
}

pub spec fn are_in_order(stretches: [Stretch]) -> Bool {
  every j in 0..stretches.size {
    every i in 0..j { stretches[i].to <= stretches[j].from }
  }
}
