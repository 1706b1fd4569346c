// Flaws that are reported late or twice, extended or rescored.
import random
import server/scenarios
import /src/cloth { Flaw }
import /src/helpers/restarting_table { RestartingTable }
import /src/helpers/sample_rolls { setup }
import /src/helpers/scene { send, with_server }

with scenarios

test "a flaw that's reported after its piece was cut corrects the ticket" {
  with_server(() => {
    expect send("a", "{setup}at 6300\n") == "ok\nok\nok\ncut 6000\nticket 1 0 6000 A 0\nok\n"
    expect send("a", "flaw 100 1 9\n") == "regrade 1 0 6000 B 9\nok\n"
    expect send("a", "flaw 5999 2 12\n") == "regrade 1 0 6000 waste 21\nok\n"
    expect send("a", "end 8000\n") == "ticket 2 6000 8000 B 12\ntotal 2000 6000\nok\n"
  })
}

test "a flaw that's sent twice counts twice" {
  with_server(() => {
    expect send("a", "{setup}flaw 10 1 5\nflaw 10 1 5\nend 4000\n")
      .ends_with("ticket 1 0 4000 B 10\ntotal 4000 0\nok\n")
  })
}

const short_setup = "grade A 300 300 8\ngrade B 300 300 20\nroll 500 50 200\n"

test "a flaw that's extended across a report counts once, and two that touch count twice" {
  opening = "{short_setup}flaw 150 50 5\nat 200\n"
  with_server(() => {
    expect send("a", "{opening}extend 1 280\nend 300\n")
      == "ok\n".repeat(6) + "ticket 1 0 300 A 5\ntotal 300 0\nok\n"
    expect send("a", "{opening}flaw 200 80 5\nend 300\n")
      == "ok\n".repeat(6) + "ticket 1 0 300 B 10\ntotal 300 0\nok\n"
  })
}

test "a hole that's extended is cut out to its new end" {
  with_server(() => {
    expect send("a", "grade A 300 300 8\nroll 500 50 200\n") == "ok\nok\n"
    expect send("a", "at 200\nflaw 300 100 99\nat 400\nextend 1 550\n") == "ok\n".repeat(4)
    expect send("a", "at 600\n") == "cut 300\nticket 1 0 300 A 0\nok\n"
    expect send("a", "at 800\n") == "ok\n"
    expect send("a", "end 850\n")
      == "cut 550\nticket 2 300 550 waste 99\nticket 3 550 850 A 0\ntotal 600 250\nok\n"
  })
}

// Starts a roll, and runs it until two pieces with a flaw each have been cut.
fn cut_two_flawed_pieces(connection: Str) {
  _ = send(connection, "{short_setup}flaw 100 50 5\nat 200\nflaw 350 10 5\nat 400\n")
  expect send(connection, "at 600\nat 800\nat 1000\n")
    == "cut 300\nticket 1 0 300 A 5\nok\nok\ncut 600\nticket 2 300 600 A 5\nok\n"
}

test "a flaw that's extended late corrects just the tickets that it newly touches" {
  with_server(() => {
    cut_two_flawed_pieces("a")
    expect send("a", "extend 1 300\n") == "ok\n"
    expect send("a", "extend 1 301\n") == "regrade 2 300 600 B 10\nok\n"
    expect send("a", "extend 1 301\n") == "ok\n"
  })
}

test "only a flaw of the running roll can be extended, and not backward" {
  with_server(() => {
    cut_two_flawed_pieces("a")
    _ = send("a", "extend 1 301\n")
    expect send("a", "extend 1 300\n") == "refused moved_back\n"
    expect send("a", "extend 3 400\nextend 3 0\n") == "refused no_flaw\n".repeat(2)
    _ = send("a", "end 1200\n")
    expect send("a", "extend 1 400\n") == "refused no_roll\n"
    expect send("a", "{short_setup}extend 1 400\n") == "ok\nok\nok\nrefused no_flaw\n"
    expect send("a", "flaw 10 10 1\nextend 1 400\n") == "ok\nok\n"
    expect send("a", "extend 0 400\n") == "bye bad_line\n"
  })
}

const inspected_roll = "grade A 300 600 8\ngrade B 300 600 20\nroll 500 50 200\nat 200\n"

// Starts a roll, and sends lines that each have to get a bare `ok`.
fn inspect(lines: Str) {
  expect send("a", inspected_roll + lines) == "ok\n".repeat(4 + lines.count("\n"))
}

// Runs that roll to its end. It has to become two whole pieces of the first grade.
fn expect_whole_pieces(first_points: Int, second_points: Int) {
  expect send("a", "at 600\nat 800\nat 1000\n")
    == "ok\nok\ncut 600\nticket 1 0 600 A {first_points}\nok\n"
  expect send("a", "end 1200\n") == "ticket 2 600 1200 A {second_points}\ntotal 1200 0\nok\n"
}

test "a hole that's rescored as a false alarm isn't cut out" {
  with_server(() => {
    inspect("flaw 350 10 99\nat 400\nrescore 1 0\n")
    expect_whole_pieces(0, 0)
  })
}

test "a mark that's rescored as a hole is cut out" {
  with_server(() => {
    inspect("flaw 350 10 1\nat 400\nrescore 1 99\nat 600\n")
    expect send("a", "at 800\n")
      == "cut 350\nticket 1 0 350 A 0\ncut 360\nticket 2 350 360 waste 99\nok\n"
    expect send("a", "at 1000\nend 1200\n")
      == "ok\ncut 900\nticket 3 360 900 A 0\nticket 4 900 1200 A 0\ntotal 1190 10\nok\n"
  })
}

test "a flaw's latest severity counts, and the other flaws keep theirs" {
  with_server(() => {
    inspect("flaw 250 10 2\nflaw 350 10 5\nat 400\nrescore 2 12\nrescore 2 3\nrescore 2 3\n")
    expect_whole_pieces(5, 0)
  })
}

test "a false alarm can still be extended and rescored" {
  with_server(() => {
    inspect("flaw 350 60 99\nat 400\nrescore 1 0\nextend 1 700\nrescore 1 6\n")
    expect_whole_pieces(6, 6)
  })
}

test "a flaw that's rescored after its piece was cut corrects the ticket and the total" {
  with_server(() => {
    inspect("flaw 350 10 1\nat 400\nat 600\nat 800\n")
    expect send("a", "at 1000\n") == "cut 600\nticket 1 0 600 A 1\nok\n"
    expect send("a", "rescore 1 0\nrescore 1 0\n") == "regrade 1 0 600 A 0\nok\nok\n"
    expect send("a", "rescore 1 99\n") == "regrade 1 0 600 waste 99\nok\n"
    expect send("a", "end 1200\n") == "ticket 2 600 1200 A 0\ntotal 600 600\nok\n"
  })
}

test "only a flaw of the running roll can be rescored, and only within the limits" {
  bad_numbers = each("0 1", "20001 1", "1 1000001", "1 -1", "1", "1 1 1")
  with_server(() => {
    expect send("a", "rescore 1 0\n") == "refused no_roll\n"
    inspect("")
    expect send("a", "rescore 1 0\n") == "refused no_flaw\n"
    expect send("a", "flaw 350 10 99\nrescore 2 0\n") == "ok\nrefused no_flaw\n"
    expect send("a", "rescore 1 1000000\n") == "ok\n"
    expect send("b", "rescore 1 0\n") == "refused no_roll\n"
    expect send("a", "rescore {bad_numbers}\n") == "bye bad_line\n"
  })
}

fn drawn_setup(edit rng: random.Rng, step: Int) -> List<Text> {
  [
    "grade A {80 + rng.below(40)} 160 {rng.below(8)}",
    "grade B 50 {50 + rng.below(150)} {rng.below(16)}",
    "roll {10 + step + rng.below(2) * rng.below(150)} 10 {step}",
  ]
}

test "a flaw that's extended on time gets the answers that it would if it were sent whole" {
  var rng = random.new(10), extended = 0
  for _ in 0..300 {
    step = 1 + rng.below(40)
    opening = drawn_setup(edit rng, step)
    var whole = RestartingTable { setup: opening }
    var in_parts = RestartingTable { setup: opening }
    var seen = 0
    whole.connect()
    in_parts.connect()
    for report in 1..=60 {
      next = seen + 1 + rng.below(step)
      for i, flaw in whole.flaws {
        if flaw.to > seen {
          expect in_parts.say("extend {i + 1} {min(flaw.to, next)}") == []
          extended += 1
        }
      }

      if rng.below(5) == 0 {
        from = seen + rng.below(next - seen)
        flaw = Flaw { from, to: from + 1 + rng.below(30) * rng.below(8), severity: rng.below(10) }
        whole.flaws.push(flaw)
        whole.send_flaw(flaw)
        in_parts.send_flaw(Flaw { ..flaw, to: min(flaw.to, next) })
      }

      line = if report == 60 { "end {next}" } else { "at {next}" }
      expect in_parts.say(line) == whole.say(line)
      seen = next
    }
  }

  expect extended > 10_000
}

test "a flaw that's rescored on time gets the answers that it would if it were sent that way" {
  var rng = random.new(12), rescored = 0
  for _ in 0..300 {
    step = 1 + rng.below(40)
    opening = drawn_setup(edit rng, step)
    var right = RestartingTable { setup: opening }
    var corrected = RestartingTable { setup: opening }
    var seen = 0
    right.connect()
    corrected.connect()
    for report in 1..=60 {
      // A flaw may be sent several reports before the one that covers its start.
      if rng.below(4) == 0 {
        from = seen + rng.below(4 * step)
        flaw = Flaw { from, to: from + 1 + rng.below(60), severity: rng.below(14) }
        right.flaws.push(flaw)
        right.send_flaw(flaw)
        corrected.send_flaw(Flaw { ..flaw, severity: rng.below(30) })
      }

      next = seen + rng.below(step + 1)
      for i, flaw in right.flaws {
        if flaw.from < seen { continue }
        given = if flaw.from < next { flaw.severity } else { rng.below(30) }
        expect corrected.say("rescore {i + 1} {given}") == []
        rescored += 1
      }

      line = if report == 60 { "end {next}" } else { "at {next}" }
      expect corrected.say(line) == right.say(line)
      seen = next
    }
  }

  expect rescored > 10_000
}

test "a roll that has all the flaws it may have can still have one rescored" {
  var table = RestartingTable {
    setup: ["grade A 300 600 8", "grade B 300 600 20", "roll 500 50 200", "at 200"],
    flaws: List.filled(20_000, Flaw { from: 350, to: 360, severity: 0 }),
  }

  table.connect()
  for line in ["at 400", "rescore 20000 7", "at 600", "at 800"] { expect table.say(line) == [] }
  expect table.say("at 1000") == ["cut 600", "ticket 1 0 600 A 7"]
  expect table.say("end 1200") == ["ticket 2 600 1200 A 0", "total 1200 0"]
}

test "waste that's rescored into a piece counts as one" {
  with_server(is_saving: true, () => {
    expect send("a", "grade A 300 600 8\nroll 500 50 200 U4\nflaw 0 600 99\n") == "ok\nok\nok\n"
    expect send("a", "at 200\nat 400\nat 600\nat 800\n") == "ok\n".repeat(4)
    expect send("a", "at 1000\n") == "cut 600\nticket 1 0 600 waste 99\nok\n"
    expect send("a", "rescore 1 8\n") == "regrade 1 0 600 A 8\nok\n"
    expect send("a", "end 1200\n") == "ticket 2 600 1200 A 0\ntotal 1200 0\nok\n"
    expect send("a", "resume U4 2 1200\n")
      == "resumed 1 1200\nregrade 1 0 600 A 8\ntotal 1200 0\nok\n"
  })
}
