// A table that does as README.md says, against the real main, with breaks wherever they may fall.
import random
import server/scenarios { close, kill, power_loss, start }
import /src/helpers/resuming_table {
  Outcome, ResumingTable, gap, lead, listed, small_setup, unbroken,
}
import /src/helpers/scene { send, whole_lines, with_server }

with scenarios

// Flaws come on time and late, and so do extensions and rescores. Some reports repeat a distance.
fn drawn_lines(edit rng: random.Rng) -> List<Text> {
  var lines = List<Text>(), ends = List<Int>(), traveled = 0
  for _ in 0..50 {
    match rng.below(10) {
      0 | 1 => {
        from = max(traveled + 40 - rng.below(3) * rng.below(120), 0)
        length = 1 + rng.below(30)
        lines.push("flaw {from} {length} {rng.below(14)}")
        ends.push(from + length)
      }
      2 if ends.size > 0 => {
        index = max(ends.size - 1 - rng.below(2), 0)
        ends[index] += rng.below(50)
        lines.push("extend {index + 1} {ends[index]}")
      }
      3 | 4 if ends.size > 0 =>
        lines.push("rescore {max(ends.size - rng.below(3), 1)} {rng.below(3) * rng.below(14)}")
      else => {
        traveled += min(rng.below(4) * rng.below(40), 40)
        lines.push("at {traveled}")
      }
    }
  }

  lines + ["end {traveled + rng.below(2) * rng.below(40)}"]
}

test "a table that resumes ends as one that never lost its connection" {
  set_time_limit(120s)
  var rng = random.new(each(0..10)), resumes = 0
  with_server(is_saving: true, () => {
    for number in 0..20 {
      lines = drawn_lines(edit rng)
      var table = ResumingTable.start("R{number}", lines)
      table.repeats_saved_changes = number % 2 == 1
      while not table.is_done() {
        size = 1 + rng.below(4)
        is_lost = rng.below(3) == 0
        table.take_risky_turn(size, is_lost, edit rng)
        if not is_lost or table.is_done() { continue }

        // More lines may have been lost on their way, and the cloth runs on as far as it may.
        table.is_connected = false
        table.distance = max(table.distance, table.stops_at() - rng.below(2) * rng.below(60))
        match rng.below(8) {
          0 => {
            kill()
            start([])
          }
          1 => {
            power_loss()
            start([])
          }
          2..=4 => close(table.connection)
          else => {}  // The server still takes the connection for alive.
        }
      }

      expect table.outcome == unbroken(lines)
      resumes += table.connections
    }
  })

  expect resumes > 100
}

test "a table that never heard that its name was taken leaves the other table's roll alone" {
  lines: List<Text> = ["flaw 100 400 40", "end 600"]
  with_server(is_saving: true, () => {
    var first = ResumingTable.wanting("first", "R5", "grade A 300 600 50\nroll 500 50 200", lines)
    var second = ResumingTable.wanting("second", "R5", "grade A 300 600 2\nroll 500 50 200", lines)
    first.take_turn(1, answers => copy answers)
    second.take_turn(1, _ => [])
    second.finish()
    expect second.outcome == Outcome { tickets: ["0 600 waste 40"], total: "total 0 600" }
    first.finish()
    expect first.outcome == Outcome { tickets: ["0 600 A 40"], total: "total 600 0" }
  })
}

// Each has a grade of its own, so a ticket shows whose roll it's from.
fn rival_tables(edit rng: random.Rng, name: Str) -> List<ResumingTable> {
  List.filled_by(3, i => {
    opening = "grade T{i} 50 160 {rng.below(12)}\ngrade B{i} 50 110 12\nroll {gap} {lead} 40"
    lines: List<Text> = ["flaw {rng.below(40)} 5 {rng.below(14)}", "at 40", "at 80", "end 120"]
    ResumingTable.wanting("{name}-table-{i}", name, opening, lines)
  })
}

test "tables that want one name each end with their own roll, wherever the breaks fall" {
  set_time_limit(120s)
  var rng = random.new(each(0..5)), renamed = 0
  with_server(is_saving: true, () => {
    for number in 0..20 {
      var tables = rival_tables(edit rng, "R{number}")
      while not tables.all(table => table.is_done()) {
        edit table = tables[rng.below(tables.size)]
        if table.is_done() { continue }
        is_lost = rng.below(3) == 0
        table.take_risky_turn(1 + rng.below(2), is_lost, edit rng)
        match rng.below(20) {
          0 => {
            if rng.below(2) == 0 { kill() } else { power_loss() }
            start([])
            for edit other in tables { other.is_connected = false }
          }
          1..=4 => {
            close(table.connection)
            table.is_connected = false
          }
          5..=8 => {
            // The office frees a name, unless a table may still resume that roll.
            name = "R{number}{"+".repeat(rng.below(3))}"
            if not tables.any(each => each.name == name and each.has_roll and not each.is_done()) {
              _ = send("office", "forget {name}\n")
            }
          }
          else => {}
        }
      }

      for table in tables {
        expect table.outcome == unbroken(table.lines, table.setup)
        if table.name != "R{number}" { renamed += 1 }
      }
    }
  })

  expect renamed > 20
}

// Had the rescore been saved too, the report that's sent again would have the flaw cut out.
test "a rescore that waits for a repeated distance's answer changes no cut after a break" {
  lines: List<Text> = ["flaw 100 5 1", "at 180", "at 180", "rescore 1 99", "at 200", "end 240"]
  with_server(is_saving: true, () => {
    var table = ResumingTable.start("R1", lines)
    table.take_turn(lines.size, _ => [])
    table.finish()
    expect table.outcome == unbroken(lines)
    expect table.outcome.cuts != unbroken(lines[..4] + ["at 180"] + lines[4..]).cuts
  })
}

const short_roll: List<Text> = [
  "flaw 170 5 99", "at 230", "extend 1 180", "flaw 9 1 5", "rescore 2 3", "end 260",
]

test "whatever fails, a ticket that was sent stays, and the roll ends as it would have" {
  set_time_limit(120s)
  with_server(is_saving: true, () => {
    expected = unbroken(short_roll)
    var table = ResumingTable.start("R1", short_roll)
    simulate(() => {
      for _ in 0..short_roll.size + 1 {
        if not table.is_done() { table.take_turn(1, lines => copy lines) }
      }
    })

    power_loss()
    start([])
    table.is_connected = false
    table.finish()
    expect table.outcome == expected
    expect listed("office") == expected.tickets
  })
}
