// What one table has said so far, and what each of its commands does.
part session_rules

import ./cloth { FlawChange, Position, max_flaws }
import ./grades { Grade, default_price, is_default_price, max_grades }
import ./ledger { Ticket, are_regrades_for, covers, follows, is_changed, is_right, is_total_of }
import ./protocol { Answer, Command, GradeLine, Refusal, Resumption, Standing }
import ./roll { Machine, Roll, can_cut }

pub type Session { stage: Stage = :gathering([]) }

type Stage =
  | gathering(List<Grade>)  // the next roll's grades so far
  | refused(List<Grade>)    // those of a roll that was refused, until a `grade` starts a new list
  | running(Running)

type Running {
  roll: Roll,
  resumed_at: Position = 0,  // where the cloth stood when the roll was resumed, if it was
}
  claim not @roll.has_ended

pub fn Session.new() -> Session {
  claim not result.has_roll() and result.grades().is_empty()

  Session {}
}

pub fn Session.has_roll(self) -> Bool { @stage is :running(_) }

pub fn Session.roll(self) -> read Roll {
  :running(running) = @stage else panic("no roll is running")
  running.roll
}

fn Session.next_grades(self) -> [Grade] {
  if @stage is :gathering(grades) | :refused(grades) { grades } else { [] }
}

// It uses no port, so one table's commands can't reach another's roll.
pub fn Session.run(edit self, command: Command) -> Answer fails Refusal uses nothing {
  // A command is refused only when it has to be, and then it changes nothing.
  claim if (old self).due_refusal(command) is some(due) {
    fails reason and reason == due
  } else {
    succeeds
  }

  claim if fails { identical(self, old self) }

  // The brief's three rules.
  claim if succeeds { has_cuts_in_time(old self, command, result) }
  claim if succeeds and command is :end(length) { adds_up(old self, length, result) }
  claim if succeeds { has_right_tickets(self, result) }

  // What each command does.
  claim if succeeds {
    match command {
      :grade(line) => adds_grade(old self, self, line) and result is :done
      :roll(machine) => starts_roll(old self, self, machine) and result is :done
      :flaw(change) => changes_flaws(old self, self, change, result)
      :at(traveled) => orders_due_cuts(old self, self, traveled, result)
      :end(length) => ends_roll(old self, self, length, result)
    }
  }

  claim if command is not :end(_) { keeps_roll(old self, self) }

  match command {
    :grade(line) => @add_grade(line)
    :roll(machine) => @start_roll(machine)
    :flaw(change) => @change_flaws(change)
    :at(traveled) => @advance(traveled)
    :end(length) => @finish(length)
  }
}

fn Session.add_grade(edit self, line: GradeLine) -> Answer {
  if @stage is :refused(_) { @stage = :gathering([]) }
  :gathering(grades) = edit @stage else fail Refusal.roll_running
  if grades.size >= max_grades { fail Refusal.too_many_grades }
  GradeLine { name, shortest, longest, max_points, .. } = line
  price = line.price else default_price(grades, name)
  grades.push(Grade { name, shortest, longest, max_points, price })
  :done
}

// Runs `start`, which starts a roll but may refuse it at any point, as a named one may be. The
// grades then stay for another try, and no `grade` line joins them.
pub fn Session.try_roll(edit self, start: fn(edit Session) -> Answer fails Refusal) -> Answer
    fails Refusal {
  grades = copy @next_grades()
  start(edit self) catch refusal {
    if not grades.is_empty() { @stage = :refused(grades) }
    fail refusal
  }
}

fn Session.start_roll(edit self, machine: Machine) -> Answer {
  if @has_roll() { fail Refusal.roll_running }
  if @next_grades().is_empty() { fail Refusal.no_grades }
  @stage = :running(Running { roll: Roll(machine, copy @next_grades()) })
  :done
}

fn Session.change_flaws(edit self, change: FlawChange) -> Answer {
  :running(running) = edit @stage else fail Refusal.no_roll
  flaws = running.roll.ledger.flaws
  match change {
    :add(_) if flaws.size >= max_flaws => fail Refusal.too_many_flaws
    :extend(number, _) | :rescore(number, _) if number > flaws.size => fail Refusal.no_flaw
    :extend(number, to) if to < flaws[number - 1].to => fail Refusal.moved_back
    else => :regrades(running.roll.change_flaws(change))
  }
}

fn Session.advance(edit self, traveled: Position) -> Answer {
  :running(running) = edit @stage else fail Refusal.no_roll
  if running.is_past(traveled) { fail Refusal.moved_back }
  :cuts(running.roll.advance(traveled))
}

fn Session.finish(edit self, length: Position) -> Answer {
  :running(running) = @stage else fail Refusal.no_roll
  if running.is_past(length) { fail Refusal.moved_back }
  :running(last) = replace(edit @stage, :gathering([])) else panic("a roll was just running")
  var roll = take last.roll
  closing = roll.finish(length)
  :closed(closing, roll)
}

// A report that's repeated after a resume may trail the cloth, but only by the lead that its cuts
// have to spare.
fn Running.is_past(self, traveled: Position) -> Bool {
  traveled < @roll.traveled or traveled + @roll.machine.lead < @resumed_at
}

// Goes on with a kept roll, which becomes the running one unless it has ended.
pub fn Session.resume(edit self, take roll: Roll, standing: Standing) -> Resumption fails Refusal
    uses nothing {
  proved require not @has_roll()

  // It's refused only when it has to be, and then it changes nothing.
  claim if due_resume_refusal(old roll, standing) is some(due) {
    fails reason and reason == due
  } else {
    succeeds
  }

  claim if fails { identical(self, old self) }
  claim if succeeds { is_resumption_of(result, old roll, standing.tickets) }

  // No cut is sent again that has passed the knife.
  claim if succeeds {
    every ticket in result.cuts {
      ticket.to >= max(standing.distance, (old roll).traveled) - (old roll).machine.gap
    }
  }

  // The roll goes on just as it was kept, and no grades are left for a next one.
  claim if succeeds {
    if (old roll).has_ended {
      identical(self, Session {})
    } else {
      @stage is :running(after) and after.roll == old roll and after.resumed_at == standing.distance
    }
  }

  tickets = roll.ledger.tickets
  if standing.tickets > tickets.size { fail Refusal.no_ticket }
  if standing.distance < roll.traveled { fail Refusal.moved_back }

  var cuts = copy tickets[standing.tickets..]
  last: Ticket? = if roll.has_ended { cuts.pop() } else { none }
  knife = standing.distance - roll.machine.gap
  if cuts.any(ticket => ticket.to < knife) { fail Refusal.too_late }

  resumption = Resumption {
    flaws: roll.ledger.flaws.size,
    traveled: roll.traveled,
    regrades: tickets[..standing.tickets].filter(ticket => ticket.is_regraded),
    cuts,
    last,
    totals: roll.totals(),
  }

  @stage = if roll.has_ended {
    :gathering([])
  } else {
    :running(Running { roll, resumed_at: standing.distance })
  }

  resumption
}
