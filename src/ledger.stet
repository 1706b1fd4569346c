// A roll's flaws and tickets. Whoever chooses the cuts, the lengths and the grades come from here.
import ./cloth { Flaw, FlawChange, Position, penalty }
import ./grades { Grade, best_grade, is_best, is_deserved }

// A stretch between two cuts. It's waste if it has no grade.
pub data Ticket {
  number: Int,
  from: Position,
  to: Position,
  points: Int,
  grade: Grade?,
  is_regraded: Bool,  // whether it has ever had a `regrade`
} where from < to

pub data Totals { pieces: Int, waste: Int }

pub type Ledger {
  pub readonly grades: List<Grade>,
  pub readonly flaws: List<Flaw> = [],
  pub readonly tickets: List<Ticket> = [],
  pub readonly ticketed_to: Position = 0,
}
  claim covers(@tickets, @ticketed_to)
  claim @tickets.sum(ticket => ticket.to - ticket.from) == @ticketed_to

  // Every ticket is right for all the flaws that have been reported, whenever that was.
  claim every ticket in @tickets { is_right(ticket, @grades, @flaws) }

  // No flaw is forgotten or shrinks, no cut is moved or taken back, and no regrade is forgotten.
  claim every method { follows(old self, self) }

pub spec fn follows(before: Ledger, after: Ledger) -> Bool {
  after.grades == before.grades
    and after.flaws.size >= before.flaws.size
    and (every i, flaw in before.flaws { grew_from(flaw, after.flaws[i]) })
    and after.tickets.size >= before.tickets.size
    and every i, ticket in before.tickets {
      after.tickets[i].to == ticket.to and if ticket.is_regraded { after.tickets[i].is_regraded }
    }
}

spec fn grew_from(before: Flaw, after: Flaw) -> Bool {
  after.from == before.from and after.to >= before.to
}

// Whether the tickets cover a length of cloth, in order, with no gap and no overlap.
pub spec fn covers(tickets: [Ticket], length: Int) -> Bool {
  length == start_of(tickets, tickets.size) and every i, ticket in tickets {
    ticket.number == i + 1 and ticket.from == start_of(tickets, i)
  }
}

spec fn start_of(tickets: [Ticket], i: Int) -> Int {
  if 0 < i <= tickets.size { tickets[i - 1].to } else { 0 }
}

pub spec fn is_right(ticket: Ticket, grades: [Grade], flaws: [Flaw]) -> Bool {
  ticket.points == penalty(flaws, ticket.from, ticket.to)
    and is_deserved(ticket.grade, grades, ticket.to - ticket.from, ticket.points)
    and is_best(ticket.grade, grades, ticket.to - ticket.from, ticket.points)
}

// Whether the pieces' total is the length of the tickets with a grade, and the waste's of the rest.
pub spec fn is_total_of(totals: Totals, tickets: [Ticket]) -> Bool {
  totals.pieces
      == tickets.sum(ticket => if ticket.grade is none { 0 } else { ticket.to - ticket.from })
    and totals.waste
      == tickets.sum(ticket => if ticket.grade is none { ticket.to - ticket.from } else { 0 })
}

// A change has to name a flaw that there is, and can't shorten it.
pub spec fn can_change(flaws: [Flaw], change: FlawChange) -> Bool {
  match change {
    :add(_) => true
    :extend(number, to) => number <= flaws.size and to >= flaws[number - 1].to
    :rescore(number, _) => number <= flaws.size
  }
}

// Whether the flaws differ by just that change: a new flaw, or one flaw's end or severity.
pub spec fn is_changed(before: [Flaw], after: [Flaw], change: FlawChange) -> Bool {
  can_change(before, change) and match change {
    :add(flaw) => after == before + [flaw]
    :extend(number, to) => is_replaced(before, after, number, Flaw { ..before[number - 1], to })
    :rescore(number, severity) =>
      is_replaced(before, after, number, Flaw { ..before[number - 1], severity })
  }
}

spec fn is_replaced(before: [Flaw], after: [Flaw], number: Int, flaw: Flaw) -> Bool {
  after.size == before.size and every i, other in before {
    after[i] == if i == number - 1 { flaw } else { other }
  }
}

// Whether `regrades` are just the tickets that the change is due to correct, in order, marked and
// as they now stand, and no other ticket has changed.
pub spec fn are_regrades_for(
  regrades: [Ticket],
  before: Ledger,
  after: Ledger,
  change: FlawChange,
) -> Bool {
  regrades == after.tickets.filter(ticket => is_due_regrade(ticket, before.flaws, change))
    and (every ticket in regrades { ticket.is_regraded })
    and after.tickets.size == before.tickets.size
    and every i, ticket in after.tickets { ticket == before.tickets[i] or regrades.has(ticket) }
}

// A ticket is due one if the change puts a flaw in it, or gives one of its flaws another severity.
spec fn is_due_regrade(ticket: Ticket, flaws: [Flaw], change: FlawChange) -> Bool {
  match change {
    :add(flaw) => overlaps(ticket, flaw.from, flaw.to)
    :extend(number, to) => flaws.get(number - 1) is some(flaw)
      and overlaps(ticket, flaw.from, to)
      and not overlaps(ticket, flaw.from, flaw.to)
    :rescore(number, severity) => flaws.get(number - 1) is some(flaw)
      and overlaps(ticket, flaw.from, flaw.to)
      and severity != flaw.severity
  }
}

spec fn overlaps(ticket: Ticket, from: Int, to: Int) -> Bool {
  max(from, ticket.from) < min(to, ticket.to)
}

pub fn Ledger.new(take grades: List<Grade>, take flaws: List<Flaw> = []) -> Ledger {
  Ledger { grades, flaws }
}

// Issues the ticket for the cloth from the last ticket up to `to`. Only one that's being restored
// can have been regraded.
pub fn Ledger.issue(edit self, to: Position, is_regraded: Bool = false) -> Ticket {
  proved require to > @ticketed_to
  claim result.from == old @ticketed_to and result.to == to and @ticketed_to == to
  claim @tickets == old @tickets + [result]
  claim result.is_regraded == is_regraded

  from = @ticketed_to
  points = @flaws.sum(flaw => if flaw.touches(from, to) { Int(flaw.severity) } else { 0 })
  grade = best_grade(@grades, to - from, points)
  ticket = Ticket { number: @tickets.size + 1, from, to, points, grade, is_regraded }
  @tickets.push(ticket)
  @ticketed_to = to
  ticket
}

// Adds, extends or rescores a flaw. If that comes so late that its cloth already has tickets, this
// corrects those and returns them.
pub fn Ledger.change_flaws(edit self, change: FlawChange) -> List<Ticket> {
  proved require can_change(@flaws, change)
  claim is_changed(old @flaws, @flaws, change)
  claim are_regrades_for(result, old self, self, change)

  correction = apply(change, edit @flaws) else return []
  var regrades = List<Ticket>()
  for edit ticket in @tickets {
    if correction.reaches(ticket) {
      ticket.regrade(ticket.points + correction.points, @grades)
      regrades.push(ticket)
    }
  }

  regrades
}

// What a change means for the tickets that are already out.
data Correction {
  flaw: Flaw,  // as it now is
  counted_to: Position = 0,  // a ticket that starts before here is right as it is
  points: Int,  // what each other one that the flaw touches gains, or loses if it's negative
}

fn Correction.reaches(self, ticket: Ticket) -> Bool {
  @counted_to <= ticket.from and @flaw.touches(ticket.from, ticket.to)
}

// Returns none for a rescore that repeats the flaw's severity.
fn apply(change: FlawChange, edit flaws: List<Flaw>) -> Correction? {
  proved require can_change(flaws, change)

  match change {
    :add(flaw) => {
      flaws.push(flaw)
      Correction { flaw, points: flaw.severity }
    }
    :extend(number, to) => {
      before = flaws[number - 1]
      flaws[number - 1] = Flaw { ..before, to }
      Correction { flaw: flaws[number - 1], counted_to: before.to, points: before.severity }
    }
    :rescore(number, severity) => {
      before = flaws[number - 1]
      if severity == before.severity { return none }
      flaws[number - 1] = Flaw { ..before, severity }
      Correction { flaw: flaws[number - 1], points: severity - before.severity }
    }
  }
}

fn Ticket.regrade(edit self, points: Int, grades: [Grade]) {
  @points = points
  @grade = best_grade(grades, @to - @from, points)
  @is_regraded = true
}

pub fn Ledger.totals(self) -> Totals {
  claim result.pieces + result.waste == @ticketed_to
  claim is_total_of(result, @tickets)

  var pieces = 0, waste = 0
  for i, ticket in @tickets {
    invariant pieces + waste == start_of(@tickets, i)

    length = ticket.to - ticket.from
    if ticket.grade is none { waste += length } else { pieces += length }
  }

  Totals { pieces, waste }
}
