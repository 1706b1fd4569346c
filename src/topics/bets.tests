// Bets on unseen cloth, and the limit on them.
import random
import /src/cloth { Flaw }
import /src/grades { Grade }
import /src/helpers/audit { int }
import /src/helpers/job { flawed_job }
import /src/helpers/restarting_table { RestartingTable }
import /src/roll { Machine, Roll }

fn mark(at: Int) -> Flaw { Flaw { from: at, to: at + 1, severity: 1 } }

fn hole(at: Int, length: Int) -> Flaw { Flaw { from: at, to: at + length, severity: 99 } }

// Runs a roll past a table that reports every 2 m, and returns its `ticket` and `total` lines.
fn tickets_for(grades: [Text], flaws: [Flaw], length: Int) -> List<Text> {
  var table = RestartingTable { setup: grades + ["roll 500 50 200"] }, lines = List<Text>()
  table.connect()
  for seen in 0..length by 200 {
    for flaw in flaws {
      if seen <= flaw.from < seen + 200 { table.send_flaw(flaw) }
    }

    if seen + 200 <= length { lines.append(table.say("at {seen + 200}")) }
  }

  (lines + table.say("end {length}")).filter(line => not line.starts_with("cut "))
}

test "a roll that a damaged roller marked is mostly sold, even at a low price" {
  marks = List.filled_by(42, i => mark(at: 700 * (i + 1)))
  lines = tickets_for(["grade A 3000 6000 0 100", "grade B 3000 6000 40 30"], marks, 30_000)

  var is_after_waste = false
  for line in lines {
    match line.words().list() {
      ["ticket", _, from, _, grade, _] => {
        if is_after_waste and grade == "waste" { expect int(from) > 27_000 }
        is_after_waste = grade == "waste"
      }
      ["total", sold, _] => expect int(sold) >= 21_000
      else => panic("not a ticket: {line}")
    }
  }
}

test "a spoiled stretch stays one bet, however long it runs" {
  flaws = [hole(at: 1000, length: 10)] + List.filled_by(149, i => mark(at: 200 * (i + 1)))
  expect tickets_for(["grade A 3000 6000 0 100", "grade B 3000 6000 40 30"], flaws, 30_000)
    == ["ticket 1 0 30000 waste 248", "total 0 30000"]
}

test "after a lost bet on a longer grade, the piece between two holes is cut" {
  grades: List<Text> = ["grade L 6000 6000 8 100", "grade S 3000 3000 8 75"]
  expect tickets_for(grades, [hole(at: 5000, length: 10), hole(at: 10_000, length: 10)], 15_000)
    == [
      "ticket 1 0 5010 waste 99",
      "ticket 2 5010 8010 S 0",
      "ticket 3 8010 10010 waste 99",
      "ticket 4 10010 13010 S 0",
      "ticket 5 13010 15000 waste 0",
      "total 6000 9000",
    ]
}

const usual_grades: List<Text> = ["grade A 3000 6000 8", "grade B 1500 6000 20"]

test "after waste, a stretch still waits for a dearer grade when that risks nothing" {
  expect tickets_for(usual_grades, [hole(at: 1000, length: 30)], 7030)
    == ["ticket 1 0 1030 waste 99", "ticket 2 1030 7030 A 0", "total 6000 1030"]
}

test "waste follows waste where no piece can start" {
  expect tickets_for(usual_grades, [hole(at: 1000, length: 30), hole(at: 2000, length: 30)], 6030)
    == [
      "ticket 1 0 1030 waste 99",
      "ticket 2 1030 2030 waste 99",
      "ticket 3 2030 6030 A 0",
      "total 4000 2030",
    ]
}

// This knows nothing of how a plan is scored, so it holds the slow model to account too.
test "cloth that sells at two thirds of the top price, flaws and all, isn't scrapped on a hope" {
  var rng = random.new(7)
  for _ in 0..1500 {
    var job = flawed_job(edit rng, 10)
    shortest = 1 + rng.below(60)
    longest = shortest + rng.below(20)
    job.grades = [
      Grade {
        name: "A",
        shortest: 1 + rng.below(longest),
        longest: 6000,
        max_points: rng.below(6),
        price: 100,
      },
      Grade { name: "B", shortest, longest, max_points: 1000, price: 67 + rng.below(33) },
    ]

    var roll = Roll(job.machine, copy job.grades)
    for index in 0..job.reports.size { _ = job.report(edit roll, index) }

    // No run of waste is longer than the cloth in sight, unless the roll ends too soon to sell it.
    var sold_to = 0
    for ticket in roll.ledger.tickets {
      if ticket.grade is not none {
        sold_to = ticket.to
      } else if roll.traveled - ticket.from >= shortest {
        expect ticket.to - sold_to <= job.machine.gap
      }
    }
  }
}

// This judges with hindsight, and knows nothing of plans or prices.
test "waste never follows waste where a piece could have started instead" {
  var rng = random.new(8), repeats = 0
  for _ in 0..3000 {
    job = flawed_job(edit rng, 25)
    var roll = Roll(job.machine, copy job.grades)
    for index in 0..job.reports.size { _ = job.report(edit roll, index) }

    tickets = roll.ledger.tickets
    for i in 1..tickets.size {
      if tickets[i - 1].grade is none and tickets[i].grade is none {
        expect not job.has_piece(tickets[i].from, first_end: 0)
        repeats += 1
      }
    }
  }

  expect repeats > 500
}

test "once a late flaw makes the last piece waste, the next isn't lost if it can still be cut" {
  var rng = random.new(9), saved = 0
  for _ in 0..1500 {
    job = flawed_job(edit rng, 25)
    Machine { gap, lead, step } = job.machine
    var roll = Roll(job.machine, copy job.grades), is_due = false
    for index in 0..job.reports.size {
      if roll.ledger.tickets.last() is some(last) and last.grade is not none and rng.below(4) == 0 {
        is_due = job.has_piece(last.to, first_end: roll.traveled + step - gap + lead)
        _ = roll.change_flaws(:add(Flaw { from: last.from, to: last.to, severity: 99 }))
      }

      if job.report(edit roll, index).first() is some(next) and is_due {
        expect next.grade is not none
        is_due = false
        saved += 1
      }
    }
  }

  expect saved > 1000
}
