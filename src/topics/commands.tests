// A roll from start to end, with commands in and out of turn.
import random
import server/scenarios
import /src/desk { Desk }
import /src/helpers/audit { Audit }
import /src/helpers/sample_rolls { setup }
import /src/helpers/scene { send, with_server }
import /src/talk { answer_to }

with scenarios

test "a roll's flaws are kept, passed on to the next piece and cut out" {
  with_server(() => {
    expect send("a", setup) == "ok\nok\nok\n"
    expect send("a", "flaw 1200 10 4\nflaw 2500 5 4\nflaw 4100 20 2\nat 4200\n") == "ok\n".repeat(4)
    expect send("a", "at 4400\n") == "cut 4100\nticket 1 0 4100 A 8\nok\n"
    expect send("a", "flaw 7500 30 99\nat 7800\n")
      == "ok\ncut 7500\nticket 2 4100 7500 A 2\ncut 7530\nticket 3 7500 7530 waste 99\nok\n"
    expect send("a", "end 9500\n") == "ticket 4 7530 9500 B 0\ntotal 9470 30\nok\n"
  })
}

test "a command that's out of turn is refused, and the roll goes on" {
  with_server(() => {
    expect send("a", "at 1\nflaw 1 1 1\nend 1\n") == "refused no_roll\n".repeat(3)
    expect send("a", "roll 500 50 200\n") == "refused no_grades\n"
    expect send("a", "{setup}at 4000\nat 4000\n") == "ok\n".repeat(5)
    expect send("a", setup) == "refused roll_running\n".repeat(3)
    expect send("a", "at 3999\nend 3999\n") == "refused moved_back\n".repeat(2)
    expect send("a", "end 4000\n") == "ticket 1 0 4000 A 0\ntotal 4000 0\nok\n"
    expect send("a", "flaw 1 1 1\n") == "refused no_roll\n"
  })
}

test "the next roll starts afresh, with grades of its own" {
  with_server(() => {
    _ = send("a", "{setup}flaw 10 1 5\nend 4000\n")
    expect send("a", "roll 500 50 200\n") == "refused no_grades\n"
    expect send("a", "grade C 100 100 0\ngrade C 250 250 0\nroll 500 50 200\nend 360\n")
      == "ok\nok\nok\ncut 250\nticket 1 0 250 C 0\ncut 350\nticket 2 250 350 C 0\n"
        + "ticket 3 350 360 waste 0\ntotal 350 10\nok\n"
  })
}

const out_of_turn: List<Text> = ["grade G0 50 60 1", "roll 90 9 9"]

// The lines of a careless table. It jumps ahead, backs up, speaks out of turn, and reports,
// extends and rescores flaws early, late and out of order.
fn careless_roll(edit rng: random.Rng) -> List<Text> {
  var lines = List<Text>()
  if rng.below(10) == 0 {
    lines.extend(["at 5", "flaw 1 1 1", "extend 1 5", "rescore 1 5", "end 5", "roll 90 9 9"])
  }

  for _ in 0..=rng.below(if rng.below(20) == 0 { 24 } else { 4 }) {
    shortest = 50 + rng.below(100)
    limits = "{shortest} {shortest + rng.below(3) * rng.below(60)} {rng.below(10)}"
    price = if rng.below(2) == 0 { "" } else { "{1 + rng.below(100)}" }
    lines.push("grade G{rng.below(3)} {limits} {price}")
  }

  lead = 1 + rng.below(20)
  step = 1 + rng.below(40)
  lines.push("roll {lead + step + rng.below(3) * rng.below(150)} {lead} {step}")

  var traveled = 0
  for _ in 0..rng.below(120) {
    match rng.below(26) {
      0 => lines.push("flaw {rng.below(traveled + 200)} {1 + rng.below(200)} {rng.below(12)}")
      1..=4 => lines.push("flaw {traveled + rng.below(step)} {1 + rng.below(9)} {rng.below(12)}")
      5 => lines.push("at {rng.below(traveled + 1)}")
      20..=22 => {
        number = 1 + rng.below(lines.count(line => line.starts_with("flaw ")) + 1)
        lines.push(
          "extend {number} {if rng.below(2) == 0 { traveled } else { rng.below(traveled + 50) }}"
        )
      }
      23..=25 => {
        number = 1 + rng.below(lines.count(line => line.starts_with("flaw ")) + 1)
        lines.push("rescore {number} {rng.below(12)}")
      }
      7 if rng.below(5) == 0 => lines.push(out_of_turn[rng.below(2)])
      kind => {
        traveled += rng.below(if kind == 6 { 300 } else { step + 1 })
        lines.push("at {traveled}")
      }
    }
  }

  lines + ["end {traveled + rng.below(step)}"]
}

test "whatever a table sends, the answers pass the mill's audit" {
  var rng = random.new(4), desk = Desk(none), audit = Audit()
  for _ in 0..500 {
    for line in careless_roll(edit rng) { audit.check(line, answer_to(edit desk, line)) }
  }

  expect audit.rolls_ended == 500
}
