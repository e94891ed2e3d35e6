// Names and quantities. Each range is part of its type, so it's checked once, where the value is
// read from a command or from the disk.
import time

pub const max_units = 1_000_000
pub const max_stock = 1_000_000_000
pub const max_kg = 100_000_000
pub const max_liters = 100_000_000
pub const max_priority = 100
pub const max_work_days = 365

pub type Name = Text where is_name(it)

pub type Units = Int where 1 <= it <= max_units  // Sheets, screws, or whatever is counted.
pub type Stock = Int where 0 <= it <= max_stock
pub type Kilograms = Int where 1 <= it <= max_kg
pub type Liters = Int where 1 <= it <= max_liters
pub type Priority = Int where 1 <= it <= max_priority  // What closing in a building is worth.
pub type WorkDays = Int where 1 <= it <= max_work_days

pub type Day = time.DayNumber

// Work can start today, and has to be over when the day of freeze-up begins.
pub data Season { today: Day, freeze_up: Day }

pub fn date(day: Day) -> time.Date { time.Date.from_day_number(day) }

// A material ships only in whole crates, each of which holds this many units.
pub data Packing { units: Units, kg: Kilograms, liters: Liters }

fn is_name(text: Str) -> Bool {
  1 <= text.size <= 32 and text.bytes.all(c => c is 'a'..='z' | '0'..='9' | '-')
}
