import random
import ./helpers/audit { Audit }

// Lets other modules' tests run a line with no socket. It mustn't be one that ends the connection.
pub fn answer_to(edit desk: Desk, line: Str) -> Text {
  reply = reply_to(edit desk, line)
  expect not reply.is_last
  reply.text
}

const out_of_turn: List<Text> = ["grade G0 50 60 1", "roll 90 9 9"]

// The lines of a careless table. It jumps ahead, backs up, speaks out of turn, and reports,
// extends and rescores flaws early, late and out of order.
fn careless_roll(edit rng: random.Rng) -> List<Text> {
  var lines = List<Text>()
  if rng.below(10) == 0 {
    lines.extend(["at 5", "flaw 1 1 1", "extend 1 5", "rescore 1 5", "end 5", "roll 90 9 9"])
  }

  for _ in 0..=rng.below(if rng.below(20) == 0 { 24 } else { 4 }) {
    shortest = 50 + rng.below(100)
    limits = "{shortest} {shortest + rng.below(3) * rng.below(60)} {rng.below(10)}"
    price = if rng.below(2) == 0 { "" } else { "{1 + rng.below(100)}" }
    lines.push("grade G{rng.below(3)} {limits} {price}")
  }

  lead = 1 + rng.below(20)
  step = 1 + rng.below(40)
  lines.push("roll {lead + step + rng.below(3) * rng.below(150)} {lead} {step}")

  var traveled = 0
  for _ in 0..rng.below(120) {
    match rng.below(26) {
      0 => lines.push("flaw {rng.below(traveled + 200)} {1 + rng.below(200)} {rng.below(12)}")
      1..=4 => lines.push("flaw {traveled + rng.below(step)} {1 + rng.below(9)} {rng.below(12)}")
      5 => lines.push("at {rng.below(traveled + 1)}")
      20..=22 => {
        number = 1 + rng.below(lines.count(line => line.starts_with("flaw ")) + 1)
        lines.push(
          "extend {number} {if rng.below(2) == 0 { traveled } else { rng.below(traveled + 50) }}"
        )
      }
      23..=25 => {
        number = 1 + rng.below(lines.count(line => line.starts_with("flaw ")) + 1)
        lines.push("rescore {number} {rng.below(12)}")
      }
      7 if rng.below(5) == 0 => lines.push(out_of_turn[rng.below(2)])
      kind => {
        traveled += rng.below(if kind == 6 { 300 } else { step + 1 })
        lines.push("at {traveled}")
      }
    }
  }

  lines + ["end {traveled + rng.below(step)}"]
}

test "whatever a table sends, the answers pass the mill's audit" {
  var rng = random.new(4), desk = Desk(none), audit = Audit()
  for _ in 0..500 {
    for line in careless_roll(edit rng) { audit.check(line, answer_to(edit desk, line)) }
  }

  expect audit.rolls_ended == 500
}
