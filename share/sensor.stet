// A sensor, whether it may be at its spot, and when it has to be collected.
import time { Date }
import unicode
import ./period { Period, last_day_covered }
import ./permission { Answer, allowed_periods }
import ./spot { LineSpot }
import ./survey { Distance }

pub type Serial = Text
  where 1 <= unicode.trim(it).char_count() <= 40, "Enter a serial of 1 to 40 characters."

// A sensor that's in the ground, as researchers see it. Each laying has an id of its own.
pub data Sensor { key id: Text, serial: Text, distance: Distance, since: Date }

// Why there's no permission for a sensor. `not_whole_period` only stands in the way of laying one.
pub type Obstacle =
  | refused
  | owner_disabled
  | unanswered
  | not_started
  | over
  | not_today
  | not_whole_period

// When to collect a sensor.
pub type Due = now(Obstacle) | by(Date)

pub table Due.is_sooner_than(self, other: Due) -> Bool {
  _         | :now(_)   => false
  :now(_)   | :by(_)    => true
  :by(mine) | :by(last) => mine < last
}

pub fn due_at(spot: LineSpot, period: Period, today: Date) -> Due {
  if spot.standing(period) is :owner_disabled { return :now(:owner_disabled) }
  due_under(spot.answer, period, today)
}

// This goes by the answer alone. `due_at` also goes by the owner's account.
pub fn due_under(answer: Answer?, period: Period, today: Date) -> Due {
  if answer is none { return :now(:unanswered) }
  if answer?.decision is some(:refuse) { return :now(:refused) }
  if today < period.first { return :now(:not_started) }
  if period.is_over(today) { return :now(:over) }
  match last_day_covered(allowed_periods(answer), Period { first: today, last: period.last }) {
    some(last) => :by(last)
    none => :now(:not_today)
  }
}

pub fn count_due_now(sensors: [Sensor], spots: [LineSpot], period: Period, today: Date) -> Int {
  occupied = Set.of(sensors.map(it => it.distance))
  spots.count(spot => occupied.has(spot.distance) and due_at(spot, period, today) is :now(_))
}

pub fn obstacle_to_laying(spot: LineSpot, period: Period, today: Date) -> Obstacle? {
  if due_at(spot, period, today) is :now(obstacle) { return obstacle }
  if spot.standing(period) is :usable { none } else { :not_whole_period }
}
