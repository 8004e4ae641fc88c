// The surveys are in Chile, so a day is over when it's over there, wherever the server is.
import time { Date }
import tzdata
import zone { LocalTime }

pub fn today(now: Moment) -> Date { local_time(now).date }

pub fn local_time(now: Moment) -> LocalTime {
  chile = tzdata.load("America/Santiago") else panic("the time zone database has Santiago")
  chile.to_local(now)
}
