// The measures of a roll of cloth. Every position and length is in centimeters.

pub const max_roll_length = 500_000

// A distance from the start of the roll.
pub type Position = Int where 0 <= it <= max_roll_length
pub type Length = Int where 1 <= it <= max_roll_length

// A number of penalty points that the table can name, as a flaw's severity or a grade's limit.
pub type Points = Int where 0 <= it <= 1_000_000
