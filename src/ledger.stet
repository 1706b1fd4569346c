// A roll's flaws and tickets. Whoever chooses the cuts, the lengths and the grades come from here.
import ./cloth { Flaw, Points, Position, penalty }
import ./grades { Grade, best_grade, is_best, is_deserved }

// A stretch between two cuts. It's waste if it has no grade.
pub data Ticket {
  number: Int,
  from: Position,
  to: Position,
  points: Int,
  grade: Grade?,
  is_regraded: Bool,  // whether it has ever had a `regrade`
} where from < to

pub data Totals { pieces: Int, waste: Int }

pub type Ledger {
  pub readonly grades: List<Grade>,
  pub readonly flaws: List<Flaw> = [],
  pub readonly tickets: List<Ticket> = [],
  pub readonly ticketed_to: Position = 0,
}
  claim covers(@tickets, @ticketed_to)
  claim @tickets.sum(ticket => ticket.to - ticket.from) == @ticketed_to

  // Every ticket is right for all the flaws that have been reported, whenever that was.
  claim every ticket in @tickets { is_right(ticket, @grades, @flaws) }

  // No flaw is forgotten or shrinks, no cut is moved or taken back, and no regrade is forgotten.
  claim every method { follows(old self, self) }

pub spec fn follows(before: Ledger, after: Ledger) -> Bool {
  after.grades == before.grades
    and after.flaws.size >= before.flaws.size
    and (every i, flaw in before.flaws { grew_from(flaw, after.flaws[i]) })
    and after.tickets.size >= before.tickets.size
    and every i, ticket in before.tickets {
      after.tickets[i].to == ticket.to and if ticket.is_regraded { after.tickets[i].is_regraded }
    }
}

spec fn grew_from(before: Flaw, after: Flaw) -> Bool {
  after.from == before.from and after.to >= before.to
}

// Whether the flaws are the same, except that the one at `index` now ends at `to`.
pub spec fn is_extended(before: [Flaw], after: [Flaw], index: Int, to: Int) -> Bool {
  after.size == before.size and every i, flaw in before {
    if i == index {
      grew_from(flaw, after[i]) and after[i].to == to and after[i].severity == flaw.severity
    } else {
      after[i] == flaw
    }
  }
}

// Whether the flaws are the same, except that the one at `index` now has that severity.
pub spec fn is_rescored(before: [Flaw], after: [Flaw], index: Int, severity: Points) -> Bool {
  after.size == before.size and every i, flaw in before {
    after[i] == if i == index { Flaw { ..flaw, severity } } else { flaw }
  }
}

// Whether the tickets cover a length of cloth, in order, with no gap and no overlap.
pub spec fn covers(tickets: [Ticket], length: Int) -> Bool {
  length == start_of(tickets, tickets.size) and every i, ticket in tickets {
    ticket.number == i + 1 and ticket.from == start_of(tickets, i)
  }
}

spec fn start_of(tickets: [Ticket], i: Int) -> Int {
  if 0 < i <= tickets.size { tickets[i - 1].to } else { 0 }
}

pub spec fn is_right(ticket: Ticket, grades: [Grade], flaws: [Flaw]) -> Bool {
  ticket.points == penalty(flaws, ticket.from, ticket.to)
    and is_deserved(ticket.grade, grades, ticket.to - ticket.from, ticket.points)
    and is_best(ticket.grade, grades, ticket.to - ticket.from, ticket.points)
}

// Whether the pieces' total is the length of the tickets with a grade, and the waste's of the rest.
pub spec fn is_total_of(totals: Totals, tickets: [Ticket]) -> Bool {
  totals.pieces
      == tickets.sum(ticket => if ticket.grade is none { 0 } else { ticket.to - ticket.from })
    and totals.waste
      == tickets.sum(ticket => if ticket.grade is none { ticket.to - ticket.from } else { 0 })
}

// The tickets that share a centimeter with the flaw, in order.
pub spec fn touched_by(flaw: Flaw, tickets: [Ticket]) -> [Ticket] {
  tickets.filter(ticket => max(flaw.from, ticket.from) < min(flaw.to, ticket.to))
}

// The tickets that share a centimeter with the flaw once it ends at `to`, and didn't before.
pub spec fn newly_touched_by(flaw: Flaw, to: Int, tickets: [Ticket]) -> [Ticket] {
  tickets.filter(
    ticket => max(flaw.from, ticket.from) < min(to, ticket.to)
      and not max(flaw.from, ticket.from) < min(flaw.to, ticket.to)
  )
}

// The tickets whose points change when the flaw gets that severity.
pub spec fn rescored_by(flaw: Flaw, severity: Int, tickets: [Ticket]) -> [Ticket] {
  if severity == flaw.severity { [] } else { touched_by(flaw, tickets) }
}

pub fn Ledger.new(take grades: List<Grade>, take flaws: List<Flaw> = []) -> Ledger {
  Ledger { grades, flaws }
}

// Issues the ticket for the cloth from the last ticket up to `to`. Only one that's being restored
// can have been regraded.
pub fn Ledger.issue(edit self, to: Position, is_regraded: Bool = false) -> Ticket {
  proved require to > @ticketed_to
  claim result.from == old @ticketed_to and result.to == to and @ticketed_to == to
  claim @tickets == old @tickets + [result]
  claim result.is_regraded == is_regraded

  from = @ticketed_to
  points = @flaws.sum(flaw => if flaw.touches(from, to) { Int(flaw.severity) } else { 0 })
  grade = best_grade(@grades, to - from, points)
  ticket = Ticket { number: @tickets.size + 1, from, to, points, grade, is_regraded }
  @tickets.push(ticket)
  @ticketed_to = to
  ticket
}

// Records a flaw. If it comes so late that its cloth already has tickets, this corrects those and
// returns them.
pub fn Ledger.add_flaw(edit self, flaw: Flaw) -> List<Ticket> {
  claim @flaws == old @flaws + [flaw]

  // Every ticket that changes is returned.
  claim @tickets.size == (old @tickets).size
  claim every i, ticket in @tickets { ticket == (old @tickets)[i] or result.has(ticket) }

  claim every ticket in result { @tickets.has(ticket) and ticket.is_regraded }
  claim result == touched_by(flaw, @tickets)

  @flaws.push(flaw)
  for edit ticket in @tickets {
    if flaw.touches(ticket.from, ticket.to) { ticket.add_points(flaw.severity, @grades) }
  }

  @tickets.filter(ticket => flaw.touches(ticket.from, ticket.to))
}

// Moves a flaw's end on. If that takes it into tickets that held none of it, this corrects those
// and returns them.
pub fn Ledger.extend_flaw(edit self, index: Int, to: Position) -> List<Ticket> {
  proved require 0 <= index < @flaws.size and to >= @flaws[index].to
  claim is_extended(old @flaws, @flaws, index, to)

  // Every ticket that changes is returned.
  claim @tickets.size == (old @tickets).size
  claim every i, ticket in @tickets { ticket == (old @tickets)[i] or result.has(ticket) }

  claim every ticket in result { @tickets.has(ticket) and ticket.is_regraded }
  claim result == newly_touched_by((old @flaws)[index], to, @tickets)

  flaw = @flaws[index]
  @flaws[index] = Flaw { ..flaw, to }
  for edit ticket in @tickets {
    if flaw.to <= ticket.from < to { ticket.add_points(flaw.severity, @grades) }
  }

  @tickets.filter(ticket => flaw.to <= ticket.from < to)
}

// Gives a flaw a new severity. If that changes the points of any tickets, this corrects those and
// returns them.
pub fn Ledger.rescore_flaw(edit self, index: Int, severity: Points) -> List<Ticket> {
  proved require 0 <= index < @flaws.size
  claim is_rescored(old @flaws, @flaws, index, severity)

  // Every ticket that changes is returned.
  claim @tickets.size == (old @tickets).size
  claim every i, ticket in @tickets { ticket == (old @tickets)[i] or result.has(ticket) }

  claim every ticket in result { @tickets.has(ticket) and ticket.is_regraded }
  claim result == rescored_by((old @flaws)[index], severity, @tickets)

  flaw = @flaws[index]
  if severity == flaw.severity { return [] }
  @flaws[index] = Flaw { ..flaw, severity }
  for edit ticket in @tickets {
    if flaw.touches(ticket.from, ticket.to) { ticket.add_points(severity - flaw.severity, @grades) }
  }

  @tickets.filter(ticket => flaw.touches(ticket.from, ticket.to))
}

fn Ticket.add_points(edit self, points: Int, grades: [Grade]) {
  @points += points
  @grade = best_grade(grades, @to - @from, @points)
  @is_regraded = true
}

pub fn Ledger.totals(self) -> Totals {
  claim result.pieces + result.waste == @ticketed_to
  claim is_total_of(result, @tickets)

  var pieces = 0, waste = 0
  for i, ticket in @tickets {
    invariant pieces + waste == start_of(@tickets, i)

    length = ticket.to - ticket.from
    if ticket.grade is none { waste += length } else { pieces += length }
  }

  Totals { pieces, waste }
}
