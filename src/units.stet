// The names and measures that every module shares.
import time { Date }

const name_letters = ascii_set("abcdefghijklmnopqrstuvwxyz0123456789-")

// Names go in paths, and have one spelling, so that a ban can't miss "Urea" by naming "urea".
pub type Name = Text
  where 1 <= it.size <= 40 and it.bytes.all(byte => name_letters.has(byte)),
    "must be 1 to 40 lower-case letters, digits or hyphens"

// A feeding day, by the barn's calendar.
pub type Day = Date where 2000 <= it.year <= 2999, "must be in the years 2000 to 2999"

pub type Kg = Decimal(3)
pub type Weight = Kg where it >= 0

// One reading of the wagon's scale.
pub type Weighing = Kg where 0 < it <= 100_000

// A pile's scale reads in multiples of this.
pub type Step = Kg where 0 < it <= 100

pub type Percent = Decimal(2)

// The share of a feed's weight that's water.
pub type Moisture = Percent where 0 <= it <= 99

// How far a weight may be adjusted, either way.
pub type Limit = Percent where 0 <= it <= 100

pub type Cows = Int where 0 <= it <= 10_000
