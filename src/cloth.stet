// The measures of a roll of cloth. Every position and length is in centimeters.

pub const max_roll_length = 500_000
pub const max_flaws = 20_000  // for each roll

// A distance from the start of the roll.
pub type Position = Int where 0 <= it <= max_roll_length
pub type Length = Int where 1 <= it <= max_roll_length

// A number of penalty points that the table can name, as a flaw's severity or a grade's limit.
pub type Points = Int where 0 <= it <= 1_000_000

// A flaw covers the cloth from `from` up to `to`, so a cut at either one leaves it whole.
pub data Flaw { from: Position, to: Position, severity: Points } where from < to

// A roll's flaws are numbered in the order that they were reported.
pub type FlawNumber = Int where 1 <= it <= max_flaws

// What a `flaw`, `extend` or `rescore` line does to a roll's flaws.
pub type FlawChange = add(Flaw) | extend(FlawNumber, Position) | rescore(FlawNumber, Points)

// A flaw counts in full against every stretch of cloth that holds any of it.
pub fn Flaw.touches(self, from: Position, to: Position) -> Bool { @from < to and from < @to }

// The penalty points of a stretch: the severities of the flaws that share a centimeter with it.
pub spec fn penalty(flaws: [Flaw], from: Int, to: Int) -> Int {
  flaws.sum(flaw => if max(flaw.from, from) < min(flaw.to, to) { flaw.severity } else { 0 })
}
