// What a session promises, written for its claims. `before` and `after` are the session on either
// side of a command.
part of session

// The grades that a roll would have if it started now.
pub spec fn Session.grades(self) -> [Grade] {
  if @stage is :refused(grades) { grades } else { @open_grades() }
}

// The grades that another `grade` line would join.
pub spec fn Session.open_grades(self) -> [Grade] {
  if @stage is :gathering(grades) { grades } else { [] }
}

// Why a command has to be refused, if it does. The quotas are README.md's, and not the code's.
spec fn Session.due_refusal(self, command: Command) -> Refusal? {
  :running(Running { roll, resumed_at }) = @stage else return match command {
    :grade(_) => if @open_grades().size >= 16 { :too_many_grades } else { none }
    :roll(_) => if @grades().is_empty() { :no_grades } else { none }
    :flaw(_) | :at(_) | :end(_) => :no_roll
  }

  flaws = roll.ledger.flaws
  match command {
    :grade(_) | :roll(_) => :roll_running
    :flaw(:add(_)) if flaws.size >= 20_000 => :too_many_flaws
    :flaw(:extend(number, _) | :rescore(number, _)) if number > flaws.size => :no_flaw
    :flaw(:extend(number, to)) if to < flaws[number - 1].to => :moved_back
    :at(traveled) | :end(traveled) if traveled < roll.traveled => :moved_back
    :at(traveled) | :end(traveled) if resumed_at - traveled > roll.machine.lead => :moved_back
    else => none
  }
}

// Cuts only answer a report of distance, and at that distance each of them can be made. Nor has
// one passed the knife, going by where the cloth stood at a resume.
spec fn has_cuts_in_time(before: Session, command: Command, answer: Answer) -> Bool {
  every ticket in tickets_with_cuts(answer) {
    command is :at(traveled) | :end(traveled)
      and before.stage is :running(was)
      and can_cut(was.roll.machine, traveled, ticket.to)
      and ticket.to >= was.resumed_at - was.roll.machine.gap
  }
}

spec fn tickets_with_cuts(answer: Answer) -> [Ticket] {
  match answer {
    :cuts(tickets) => tickets
    :closed(closing, _) => closing.cuts
    :resumed(resumption) => resumption.cuts
    :done | :regrades(_) | :listed(_) => []
  }
}

// A roll's tickets cover all of its cloth, and its pieces and waste add up to its length.
spec fn adds_up(before: Session, length: Position, answer: Answer) -> Bool {
  before.stage is :running(was)
    and answer is :closed(closing, _)
    and covers(was.roll.ledger.tickets + closing.tickets(), length)
    and is_total_of(closing.totals, was.roll.ledger.tickets + closing.tickets())
    and closing.totals.pieces + closing.totals.waste == length
}

// Every ticket that's sent is right for the roll's grades, and for all of its flaws so far.
spec fn has_right_tickets(after: Session, answer: Answer) -> Bool {
  match answer {
    :cuts(tickets) | :regrades(tickets) =>
      after.stage is :running(now) and are_right(tickets, now.roll)
    :closed(closing, ended) => are_right(closing.tickets(), ended)
    else => answer is :done
  }
}

spec fn are_right(tickets: [Ticket], roll: Roll) -> Bool {
  every ticket in tickets { is_right(ticket, roll.ledger.grades, roll.ledger.flaws) }
}

// A `grade` joins the open list, with the limits and the price that the table gave.
spec fn adds_grade(before: Session, after: Session, line: GradeLine) -> Bool {
  after.stage is :gathering(grades)
    and grades.last() is some(grade)
    and grades == before.open_grades() + [grade]
    and (grade.name, grade.shortest, grade.longest, grade.max_points)
      == (line.name, line.shortest, line.longest, line.max_points)
    and is_price_for(grade.price, line, before.open_grades())
}

// Grades come best first, so a new name never outranks an earlier one unless the table prices it.
spec fn is_price_for(price: Int, line: GradeLine, earlier: [Grade]) -> Bool {
  if line.price is some(given) { return price == given }
  is_default_price(price, earlier, line.name)
    and (earlier.any(grade => grade.name == line.name)
      or every grade in earlier { price <= grade.price })
}

// A `roll` starts with the machine and the grades that the table gave, and nothing else.
spec fn starts_roll(before: Session, after: Session, machine: Machine) -> Bool {
  after.stage is :running(now)
    and now.roll.machine == machine
    and now.roll.ledger.grades == before.grades()
    and now.roll.ledger.flaws.is_empty()
    and now.roll.ledger.tickets.is_empty()
    and now.roll.traveled == 0
    and now.resumed_at == 0
}

// A `flaw`, `extend` or `rescore` makes just that change, and the table hears of every regrade.
spec fn changes_flaws(before: Session, after: Session, change: FlawChange, answer: Answer) -> Bool {
  (before.stage, after.stage) is (:running(was), :running(now))
    and answer is :regrades(tickets)
    and is_changed(was.roll.ledger.flaws, now.roll.ledger.flaws, change)
    and are_regrades_for(tickets, was.roll.ledger, now.roll.ledger, change)
    and now.roll.traveled == was.roll.traveled
}

// An `at` orders the planned cuts that can't wait another step, and the table hears of every ticket
// that it issues.
spec fn orders_due_cuts(
  before: Session,
  after: Session,
  traveled: Position,
  answer: Answer,
) -> Bool {
  (before.stage, after.stage) is (:running(was), :running(now))
    and answer is :cuts(tickets)
    and tickets.map(ticket => ticket.to) == was.roll.plan_at(traveled, false)
      .filter(cut => not can_cut(was.roll.machine, traveled + was.roll.machine.step, cut))
    and (every ticket in tickets { not ticket.is_regraded })
    and now.roll.ledger.tickets == was.roll.ledger.tickets + tickets
    and now.roll.ledger.flaws == was.roll.ledger.flaws
    and now.roll.traveled == traveled
}

// An `end` orders all of the planned cuts, and the next roll inherits nothing. The roll that's
// handed back to be kept has every ticket that was sent.
spec fn ends_roll(before: Session, after: Session, length: Position, answer: Answer) -> Bool {
  before.stage is :running(was)
    and answer is :closed(closing, ended)
    and closing.cuts.map(ticket => ticket.to) == was.roll.plan_at(length, true)
    and identical(after, Session {})
    and ended.has_ended
    and ended.traveled == length
    and ended.ledger.grades == was.roll.ledger.grades
    and ended.ledger.flaws == was.roll.ledger.flaws
    and ended.ledger.tickets == was.roll.ledger.tickets + closing.tickets()
}

// Only its end stops a roll, and until then it keeps its flaws and its cuts, and never moves back.
spec fn keeps_roll(before: Session, after: Session) -> Bool {
  if before.stage is :running(was) {
    after.stage is :running(now)
      and follows(was.roll.ledger, now.roll.ledger)
      and now.roll.machine == was.roll.machine
      and now.roll.traveled >= was.roll.traveled
      and now.resumed_at == was.resumed_at
  }
}

// Every ticket has a cut, except the one that ends with the roll.
spec fn due_resume_refusal(roll: Roll, standing: Standing) -> Refusal? {
  tickets = roll.ledger.tickets
  if standing.tickets > tickets.size { return :no_ticket }
  if standing.distance < roll.traveled { return :moved_back }
  is_late = any i in standing.tickets..tickets.size {
    tickets[i].to < standing.distance - roll.machine.gap
      and not (roll.has_ended and i == tickets.size - 1)
  }

  if is_late { :too_late } else { none }
}

// Whether a table that has the first `count` tickets is told all that it lacks, and no more.
spec fn is_resumption_of(resumption: Resumption, roll: Roll, count: Int) -> Bool {
  tickets = roll.ledger.tickets
  0 <= count <= tickets.size
    and resumption.flaws == roll.ledger.flaws.size
    and resumption.traveled == roll.traveled
    and resumption.regrades == tickets[..count].filter(ticket => ticket.is_regraded)
    and (if roll.has_ended and count < tickets.size {
      resumption.last is some(last) and resumption.cuts + [last] == tickets[count..]
    } else {
      resumption.last is none and resumption.cuts == tickets[count..]
    })
    and if resumption.totals is some(totals) {
      roll.has_ended
        and is_total_of(totals, tickets)
        and totals.pieces + totals.waste == roll.traveled
    } else {
      not roll.has_ended
    }
}
