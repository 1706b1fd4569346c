// The lines and answers of the rolls that several subjects' tests run.
import ./scene { send }

// The first lines of README.md's example.
pub const setup = "grade A 3000 6000 8\ngrade B 1500 6000 20\nroll 500 50 200\n"

// The grades and tickets of the named roll R1.
pub const grades = "grade A 300 300 8\ngrade B 300 300 20\n"
pub const two_tickets = "ticket 1 0 300 A 5\nticket 2 300 600 A 5\n"
pub const last_tickets = "ticket 3 600 900 A 0\nticket 4 900 1200 A 0\ntotal 1200 0\n"

// Starts the roll R1, and runs it until two pieces with a flaw each have been cut.
pub fn open_roll(connection: Str) {
  lines =
    "roll 500 50 200 R1\nflaw 100 50 5\nat 200\nflaw 350 10 5\nat 400\nat 600\nat 800\nat 1000\n"
  expect send(connection, grades + lines)
    == "ok\n".repeat(7) + "cut 300\nticket 1 0 300 A 5\nok\nok\ncut 600\nticket 2 300 600 A 5\nok\n"
}

// These end a roll with one stretch of 40 points, whose ticket shows which grades the roll had.
pub const flawed_end = "flaw 100 400 40\nend 600\n"
pub const sold_as_a = "ok\nticket 1 0 600 A 40\ntotal 600 0\nok\n"
pub const scrapped = "ok\nticket 1 0 600 waste 40\ntotal 0 600\nok\n"
