// Runs of whole days.
import time { Date }

// Both `first` and `last` are included.
pub data Period { first: Date, last: Date }
  where first <= last, "The last day can't be before the first."

pub fn Period.day_count(self) -> Int { time.days_between(@first, @last) + 1 }

pub fn Period.is_over(self, today: Date) -> Bool { @last < today }
