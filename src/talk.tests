import random
import ./cloth { Flaw }
import ./helpers/audit { Audit }
import ./helpers/restarting_table { RestartingTable }

// Lets other modules' tests run a line with no socket. It mustn't be one that ends the connection.
pub fn answer_to(edit desk: Desk, line: Str) -> Text {
  reply = reply_to(edit desk, line)
  expect not reply.is_last
  reply.text
}

const out_of_turn: List<Text> = ["grade G0 50 60 1", "roll 90 9 9"]

// The lines of a careless table. It jumps ahead, backs up, speaks out of turn, and reports,
// extends and rescores flaws early, late and out of order.
fn careless_roll(edit rng: random.Rng) -> List<Text> {
  var lines = List<Text>()
  if rng.below(10) == 0 {
    lines.extend(["at 5", "flaw 1 1 1", "extend 1 5", "rescore 1 5", "end 5", "roll 90 9 9"])
  }

  for _ in 0..=rng.below(if rng.below(20) == 0 { 24 } else { 4 }) {
    shortest = 50 + rng.below(100)
    limits = "{shortest} {shortest + rng.below(3) * rng.below(60)} {rng.below(10)}"
    price = if rng.below(2) == 0 { "" } else { "{1 + rng.below(100)}" }
    lines.push("grade G{rng.below(3)} {limits} {price}")
  }

  lead = 1 + rng.below(20)
  step = 1 + rng.below(40)
  lines.push("roll {lead + step + rng.below(3) * rng.below(150)} {lead} {step}")

  var traveled = 0
  for _ in 0..rng.below(120) {
    match rng.below(26) {
      0 => lines.push("flaw {rng.below(traveled + 200)} {1 + rng.below(200)} {rng.below(12)}")
      1..=4 => lines.push("flaw {traveled + rng.below(step)} {1 + rng.below(9)} {rng.below(12)}")
      5 => lines.push("at {rng.below(traveled + 1)}")
      20..=22 => {
        number = 1 + rng.below(lines.count(line => line.starts_with("flaw ")) + 1)
        lines.push(
          "extend {number} {if rng.below(2) == 0 { traveled } else { rng.below(traveled + 50) }}"
        )
      }
      23..=25 => {
        number = 1 + rng.below(lines.count(line => line.starts_with("flaw ")) + 1)
        lines.push("rescore {number} {rng.below(12)}")
      }
      7 if rng.below(5) == 0 => lines.push(out_of_turn[rng.below(2)])
      kind => {
        traveled += rng.below(if kind == 6 { 300 } else { step + 1 })
        lines.push("at {traveled}")
      }
    }
  }

  lines + ["end {traveled + rng.below(step)}"]
}

test "whatever a table sends, the answers pass the mill's audit" {
  var rng = random.new(4), desk = Desk(none), audit = Audit()
  for _ in 0..500 {
    for line in careless_roll(edit rng) { audit.check(line, answer_to(edit desk, line)) }
  }

  expect audit.rolls_ended == 500
}

fn drawn_setup(edit rng: random.Rng, step: Int) -> List<Text> {
  [
    "grade A {80 + rng.below(40)} 160 {rng.below(8)}",
    "grade B 50 {50 + rng.below(150)} {rng.below(16)}",
    "roll {10 + step + rng.below(2) * rng.below(150)} 10 {step}",
  ]
}

test "a flaw that's extended on time gets the answers that it would if it were sent whole" {
  var rng = random.new(10), extended = 0
  for _ in 0..300 {
    step = 1 + rng.below(40)
    setup = drawn_setup(edit rng, step)
    var whole = RestartingTable { setup }, in_parts = RestartingTable { setup }, seen = 0
    whole.connect()
    in_parts.connect()
    for report in 1..=60 {
      next = seen + 1 + rng.below(step)
      for i, flaw in whole.flaws {
        if flaw.to > seen {
          expect in_parts.say("extend {i + 1} {min(flaw.to, next)}") == []
          extended += 1
        }
      }

      if rng.below(5) == 0 {
        from = seen + rng.below(next - seen)
        flaw = Flaw { from, to: from + 1 + rng.below(30) * rng.below(8), severity: rng.below(10) }
        whole.flaws.push(flaw)
        whole.send_flaw(flaw)
        in_parts.send_flaw(Flaw { ..flaw, to: min(flaw.to, next) })
      }

      line = if report == 60 { "end {next}" } else { "at {next}" }
      expect in_parts.say(line) == whole.say(line)
      seen = next
    }
  }

  expect extended > 10_000
}

test "a flaw that's rescored on time gets the answers that it would if it were sent that way" {
  var rng = random.new(12), rescored = 0
  for _ in 0..300 {
    step = 1 + rng.below(40)
    setup = drawn_setup(edit rng, step)
    var right = RestartingTable { setup }, corrected = RestartingTable { setup }, seen = 0
    right.connect()
    corrected.connect()
    for report in 1..=60 {
      // A flaw may be sent several reports before the one that covers its start.
      if rng.below(4) == 0 {
        from = seen + rng.below(4 * step)
        flaw = Flaw { from, to: from + 1 + rng.below(60), severity: rng.below(14) }
        right.flaws.push(flaw)
        right.send_flaw(flaw)
        corrected.send_flaw(Flaw { ..flaw, severity: rng.below(30) })
      }

      next = seen + rng.below(step + 1)
      for i, flaw in right.flaws {
        if flaw.from < seen { continue }
        given = if flaw.from < next { flaw.severity } else { rng.below(30) }
        expect corrected.say("rescore {i + 1} {given}") == []
        rescored += 1
      }

      line = if report == 60 { "end {next}" } else { "at {next}" }
      expect corrected.say(line) == right.say(line)
      seen = next
    }
  }

  expect rescored > 10_000
}

test "a roll that has all the flaws it may have can still have one rescored" {
  var table = RestartingTable {
    setup: ["grade A 300 600 8", "grade B 300 600 20", "roll 500 50 200", "at 200"],
    flaws: List.filled(20_000, Flaw { from: 350, to: 360, severity: 0 }),
  }

  table.connect()
  for line in ["at 400", "rescore 20000 7", "at 600", "at 800"] { expect table.say(line) == [] }
  expect table.say("at 1000") == ["cut 600", "ticket 1 0 600 A 7"]
  expect table.say("end 1200") == ["ticket 2 600 1200 A 0", "total 1200 0"]
}
