// A sensor, whether it may be at its spot, and when it has to be collected.
import time { Date }
import unicode
import ./period { Period, has_day, last_day_covered }
import ./permission { Answer, allowed_periods }
import ./spot { LineSpot }
import ./survey { Distance }

pub type Serial = Text
  where 1 <= unicode.trim(it).char_count() <= 40, "Enter a serial of 1 to 40 characters."

// A sensor that's in the ground, as researchers see it. Each laying has an id of its own.
pub data Sensor { key id: Text, serial: Text, distance: Distance, since: Date }

// Why there's no permission for a sensor. `not_whole_period` only stands in the way of laying one.
pub type Obstacle =
  | refused
  | owner_disabled
  | unanswered
  | not_started
  | over
  | not_today
  | not_whole_period

// When to collect a sensor.
pub type Due = now(Obstacle) | by(Date)

pub table Due.is_sooner_than(self, other: Due) -> Bool {
  _         | :now(_)   => false
  :now(_)   | :by(_)    => true
  :by(mine) | :by(last) => mine < last
}

pub fn due_at(spot: LineSpot, period: Period, today: Date) -> Due {
  claim (result is :now(_)) == (not is_permitted(spot, period, today.day_number()))

  // It's never left past its permission, nor fetched before that ends.
  claim if result is :by(last) {
    today <= last
      and not is_permitted(spot, period, last.day_number() + 1)
      and every day in today.day_number()..=last.day_number() { is_permitted(spot, period, day) }
  }

  // The reason that's given is true.
  claim match result {
    :now(:refused) => spot.answer?.decision is some(:refuse)
    :now(:owner_disabled) => spot.is_owner_disabled
    :now(:unanswered) => spot.answer is none
    :now(:not_started) => today < period.first
    :now(:over) => period.last < today
    :now(:not_today) => not is_allowed(spot.answer, today.day_number())
    :now(:not_whole_period) => false
    :by(_) => true
  }

  if spot.standing(period) is :owner_disabled { return :now(:owner_disabled) }
  due_ignoring_account(spot.answer, period, today)
}

// `due_at` also goes by whether the owner is disabled.
pub fn due_ignoring_account(answer: Answer?, period: Period, today: Date) -> Due {
  if answer is none { return :now(:unanswered) }
  if answer?.decision is some(:refuse) { return :now(:refused) }
  if today < period.first { return :now(:not_started) }
  if period.is_over(today) { return :now(:over) }
  match last_day_covered(allowed_periods(answer), Period { first: today, last: period.last }) {
    some(last) => :by(last)
    none => :now(:not_today)
  }
}

pub fn distances_of(sensors: [Sensor]) -> Set<Distance> { Set.of(sensors.map(it => it.distance)) }

pub fn count_due_now(sensors: [Sensor], spots: [LineSpot], period: Period, today: Date) -> Int {
  occupied = distances_of(sensors)
  spots.count(spot => occupied.has(spot.distance) and due_at(spot, period, today) is :now(_))
}

pub fn obstacle_to_laying(spot: LineSpot, period: Period, today: Date) -> Obstacle? {
  claim (result is none)
    == (spot.standing(period) is :usable and period.first <= today <= period.last)

  prove if spot.standing(period) is :usable and period.first <= today <= period.last {
    is_permitted(spot, period, today.day_number())
  }

  if due_at(spot, period, today) is :now(obstacle) { return obstacle }
  if spot.standing(period) is :usable { none } else { :not_whole_period }
}

// ## For the claims

// Whether a sensor may be at this spot on the day with this number.
pub spec fn is_permitted(spot: LineSpot, period: Period, day: Int) -> Bool {
  not spot.is_owner_disabled
    and period.first.day_number() <= day <= period.last.day_number()
    and is_allowed(spot.answer, day)
}

pub spec fn is_allowed(answer: Answer?, day: Int) -> Bool {
  answer?.decision is some(:allow(dates)) and has_day(dates, day)
}
