// What researchers say about a survey. A form shows the message that follows each `where`.
import json { Json }
import ./period { Period }

// No straight line in Chile is longer than this.
const max_meters = 5_000_000

// Meters from the start of the line.
pub type Distance = Int where 0 <= it <= max_meters, "Enter whole meters, from 0 to 5,000,000."

pub type Width = Int where 1 <= it <= max_meters, "Enter whole meters, from 1 to 5,000,000."

pub type Name = Text
  where not it.is_blank() and it.char_count() <= 100, "Enter a name of up to 100 characters."

pub type Note = Text where it.char_count() <= 1_000, "Keep this to 1,000 characters."

// `purpose` and `contact` are written for the landowners.
pub data Survey {
  name: Name,
  start_name: Name,
  end_name: Name,
  length: Width,
  gap_limit: Width,
  period: Period,
  purpose: Note = "",
  contact: Note = "",
} where gap_limit < length, "The widest gap has to be shorter than the line."

// Researchers see and set all of a saved survey. Landowners are sent a type of their own.
pub Survey is Json

// What a permission is given for. Every distance is measured from the start.
pub data Terms { start_name: Text, purpose: Text }

pub fn Survey.terms(self) -> Terms { Terms { start_name: @start_name, purpose: @purpose } }
