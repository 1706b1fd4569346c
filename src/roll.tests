import random
import ./cloth { Flaw }
import ./helpers/job { flawed_job }
import ./helpers/model { model_choice, model_cuts, model_loss }

const first = Grade { name: "A", shortest: 3000, longest: 6000, max_points: 8, price: 100 }
const second = Grade { name: "B", shortest: 1500, longest: 6000, max_points: 20, price: 75 }
const usual = Machine { gap: 500, lead: 50, step: 25 }

fn describe(ticket: Ticket) -> Text {
  "{ticket.from}-{ticket.to} {ticket.grade?.name else "waste"}"
}

// Runs a whole roll past the table. Each flaw is reported as its start comes into view.
fn run_roll(machine: Machine, grades: [Grade], flaws: [Flaw], length: Position) -> List<Ticket> {
  var roll = Roll(machine, copy grades), tickets = List<Ticket>()
  loop {
    next = min(roll.traveled + machine.step, length)
    for flaw in flaws {
      if roll.traveled <= flaw.from < next { expect roll.change_flaws(:add(flaw)) == [] }
    }

    if next == length { break }
    tickets.append(roll.advance(next))
  }

  closing = roll.finish(length)
  tickets.extend(closing.cuts)
  if closing.last is some(last) { tickets.push(last) }
  tickets
}

test "a cut is ordered at the last report that still gives the cutter its notice" {
  var roll = Roll(usual, [first, second])
  expect roll.advance(6425) == []
  var slow = copy roll
  expect roll.advance(6450).map(describe) == ["0-6000 A"]
  expect slow.advance(6426).map(describe) == ["0-6000 A"]
  expect slow.advance(6426) == []
}

test "a cut that the cloth has jumped past isn't ordered, and the piece gets no grade" {
  var roll = Roll(usual, [first, second])
  expect roll.advance(6425) == []
  expect roll.advance(6451).map(describe) == ["0-6001 waste"]
}

test "a roll with no cloth has no tickets, and one that's too short is waste" {
  expect run_roll(usual, [first], [], 0) == []
  expect run_roll(usual, [first], [], 1).map(describe) == ["0-1 waste"]
}

test "a flaw that's longer than the gap is cut out as one strip" {
  flaws = [Flaw { from: 4000, to: 11_000, severity: 99 }]
  expect run_roll(usual, [first, second], flaws, 15_000).map(describe)
    == ["0-4000 A", "4000-11000 waste", "11000-15000 A"]
}

test "a flaw beyond the table isn't acted on, and one beyond the roll's end counts for nothing" {
  var roll = Roll(usual, [first, second])
  _ = roll.change_flaws(:add(Flaw { from: 6500, to: 6600, severity: 99 }))
  expect roll.advance(6450).map(describe) == ["0-6000 A"]
  expect roll.finish(6500).last?.points == 0
}

test "a roll with a small flaw every 7 m is sold at the second grade, and not scrapped" {
  grades = [Grade { ..first, max_points: 0 }, Grade { ..second, shortest: 3000 }]
  flaws = List.filled_by(42, i => Flaw { from: 700 * (i + 1), to: 700 * (i + 1) + 5, severity: 1 })
  tickets = run_roll(usual, grades, flaws, 30_000)
  expect tickets.count(ticket => ticket.grade?.name == "B") == 9
  expect tickets[9..].map(describe) == ["28205-30000 waste"]  // a tail that's too short to sell
}

test "a finished piece is cut, and not risked for a longer one at the same price" {
  grades = [Grade { ..first, longest: 3000 }, Grade { ..first, shortest: 6000 }]
  hole = Flaw { from: 5000, to: 5010, severity: 99 }
  expect run_roll(usual, grades, [hole], 8010).map(describe)
    == ["0-3000 A", "3000-5010 waste", "5010-8010 A"]
}

test "on clean cloth no cut is missed, whatever the machine" {
  var rng = random.new(2)
  for _ in 0..300 {
    lead = 1 + rng.below(9)
    step = 1 + rng.below(30)
    machine = Machine { gap: lead + step + rng.below(30), lead, step }
    size = 1 + rng.below(40)
    length = rng.below(400)

    tickets = run_roll(machine, [Grade { ..first, shortest: size, longest: size }], [], length)
    expect tickets.count(ticket => ticket.grade is not none) == length / size
  }
}

test "on flawed cloth, no piece runs past its length or its points and into waste" {
  var rng = random.new(5), wasted = 0, gambles = 0
  for _ in 0..1500 {
    job = flawed_job(edit rng, 25)
    var roll = Roll(job.machine, copy job.grades)
    for index in 0..job.reports.size { _ = job.report(edit roll, index) }

    for ticket in roll.ledger.tickets {
      if ticket.grade is not none { continue }
      wasted += 1
      for end in reverse ticket.from + 1..ticket.to {
        length = end - ticket.from
        unspoiled = job.grades.filter(grade => job.points(ticket.from, end) <= grade.max_points)
        met = unspoiled.filter(grade => grade.shortest <= length <= grade.longest)
        sure_price = met.map(grade => Int(grade.price)).max() else continue

        // This was its last chance to be a piece. The only excuse for passing that up is that it
        // could still have grown into a longer grade that pays more.
        expect unspoiled.any(grade => grade.shortest > length and grade.price > sure_price)
        gambles += 1
        break
      }
    }
  }

  expect wasted > 4000 and gambles > 0
}

// Unlike the test above, this also catches a piece that only drops to a cheaper grade.
test "on flawed cloth, each cut of the best plan in sight is ordered once it can't wait" {
  var rng = random.new(6)
  for _ in 0..200 {
    job = flawed_job(edit rng, 7)
    Machine { gap, lead, step } = job.machine
    var roll = Roll(job.machine, copy job.grades)
    for index, table in job.reports {
      last_cut = roll.ledger.ticketed_to
      is_after_waste = last_cut > 0 and roll.ledger.tickets.last()?.grade is none
      tickets = job.report(edit roll, index)
      if table == 0 { continue }

      view = View {
        last_cut,
        earliest: max(table - gap + lead, last_cut + 1),
        next_earliest: max(table + step - gap + lead, last_cut + 1),
        table,
        is_end: index == job.reports.size - 1,
        is_after_waste,
      }

      if view.is_end {
        (least, _) =
          model_choice(job.grades, job.flaws, view, last_cut, may_bet: not is_after_waste)
        expect tickets.sum(each => model_loss(job.grades, job.flaws, each.from, each.to, false))
          == least
      } else {
        cuts = model_cuts(job.grades, job.flaws, view)
        next_knife = table + step - gap
        expect tickets.map(each => Int(each.to)) == cuts.filter(cut => cut - next_knife < lead)
      }
    }
  }
}

fn worth(tickets: [Ticket]) -> Int {
  tickets.sum(ticket => (ticket.to - ticket.from) * (ticket.grade?.price else 0))
}

// A flaw every 8 m or so, of which one in twelve is a hole that no grade allows.
fn mill_flaws(edit rng: random.Rng, length: Position) -> List<Flaw> {
  List.filled_by(length / 800, _ => {
    from = rng.below(length - 50)
    severity = if rng.below(12) == 0 { 99 } else { 1 + rng.below(4) }
    Flaw { from, to: from + 1 + rng.below(50), severity }
  })
}

test "with 5 m in sight, a mill's rolls earn nearly what hindsight would, and far more than fixed cuts" {
  var rng = random.new(3), earned = 0, with_hindsight = 0, with_fixed_cuts = 0
  length = 30_000
  for _ in 0..10 {
    flaws = mill_flaws(edit rng, length)
    earned += worth(run_roll(usual, [first, second], flaws, length))

    whole = View {
      last_cut: 0,
      earliest: 1,
      next_earliest: 1,
      table: length,
      is_end: true,
      is_after_waste: false,
    }

    with_hindsight += worth_of_cuts(flaws, plan_cuts([first, second], flaws, whole) + [length])
    with_fixed_cuts += worth_of_cuts(flaws, List.filled_by(10, i => 3000 * (i + 1)))
  }

  expect with_hindsight * 92 <= earned * 100 <= with_hindsight * 100
  expect earned * 100 >= with_fixed_cuts * 139
}

fn worth_of_cuts(flaws: [Flaw], cuts: [Position]) -> Int {
  var ledger = Ledger([first, second])
  for flaw in flaws { _ = ledger.change_flaws(:add(flaw)) }
  for cut in cuts { _ = ledger.issue(cut) }
  worth(ledger.tickets)
}
