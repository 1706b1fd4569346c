// What one table has said so far, and what each of its commands does.
import ./cloth { FlawChange, Position, max_flaws }
import ./grades { Grade, default_price, is_default_price, max_grades }
import ./ledger { Ticket, are_regrades_for, covers, follows, is_changed, is_right, is_total_of }
import ./protocol { Answer, Command, GradeLine, Refusal, Resumption, Standing }
import ./roll { Machine, Roll, can_cut }

pub type Session { stage: Stage = :gathering([]) }

type Stage =
  | gathering(List<Grade>)  // the next roll's grades so far
  | refused(List<Grade>)    // those of a roll that was refused, until a `grade` starts a new list
  | running(Running)

type Running {
  roll: Roll,
  resumed_at: Position = 0,  // where the cloth stood when the roll was resumed, if it was
}
  claim not @roll.has_ended

pub fn Session.new() -> Session {
  claim not result.has_roll() and result.grades().is_empty()

  Session {}
}

pub fn Session.has_roll(self) -> Bool { @stage is :running(_) }

pub fn Session.roll(self) -> read Roll {
  :running(running) = @stage else panic("no roll is running")
  running.roll
}

// The grades that a roll would have if it started now.
pub fn Session.grades(self) -> [Grade] {
  if @stage is :gathering(grades) | :refused(grades) { grades } else { [] }
}

// The grades that another `grade` line would join.
pub spec fn Session.open_grades(self) -> [Grade] {
  if @stage is :gathering(grades) { grades } else { [] }
}

// Why a command has to be refused, if it does. The quotas are README.md's, and not the code's.
spec fn Session.due_refusal(self, command: Command) -> Refusal? {
  :running(Running { roll, resumed_at }) = @stage else return match command {
    :grade(_) => if @open_grades().size >= 16 { :too_many_grades } else { none }
    :roll(_) => if @grades().is_empty() { :no_grades } else { none }
    :flaw(_) | :at(_) | :end(_) => :no_roll
  }

  flaws = roll.ledger.flaws
  match command {
    :grade(_) | :roll(_) => :roll_running
    :flaw(:add(_)) if flaws.size >= 20_000 => :too_many_flaws
    :flaw(:extend(number, _) | :rescore(number, _)) if number > flaws.size => :no_flaw
    :flaw(:extend(number, to)) if to < flaws[number - 1].to => :moved_back
    :at(traveled) | :end(traveled) if traveled < roll.traveled => :moved_back
    :at(traveled) | :end(traveled) if resumed_at - traveled > roll.machine.lead => :moved_back
    else => none
  }
}

// It uses no port, so one table's commands can't reach another's roll.
pub fn Session.run(edit self, command: Command) -> Answer fails Refusal uses nothing {
  // A command is refused only when it has to be, and then it changes nothing.
  claim if (old self).due_refusal(command) is some(due) {
    fails reason and reason == due
  } else {
    succeeds
  }

  claim if fails { identical(self, old self) }

  // Cuts only answer a report of distance, and at that distance each of them can be made.
  claim if succeeds and result is :cuts(tickets) {
    command is :at(traveled)
      and old @stage is :running(Running { roll, .. })
      and every ticket in tickets { can_cut(roll.machine, traveled, ticket.to) }
  }

  claim if succeeds and result is :closed(closing, _) {
    command is :end(length)
      and old @stage is :running(Running { roll, .. })
      and closing.totals.pieces + closing.totals.waste == length
      and every ticket in closing.cuts { can_cut(roll.machine, length, ticket.to) }
  }

  // Nor has a cut passed the knife, going by where the cloth stood at a resume.
  claim if succeeds and old @stage is :running(Running { roll, resumed_at }) {
    knife = resumed_at - roll.machine.gap
    match result {
      :cuts(tickets) => every ticket in tickets { ticket.to >= knife }
      :closed(closing, _) => every ticket in closing.cuts { ticket.to >= knife }
      else => true
    }
  }

  // A roll runs with the limits, the prices and the machine that the table gave.
  claim if succeeds and command is :grade(line) {
    result is :done
      and not @has_roll()
      and @grades().last() is some(grade)
      and @grades() == old @open_grades() + [grade]
      and @open_grades() == @grades()
      and (grade.name, grade.shortest, grade.longest, grade.max_points)
        == (line.name, line.shortest, line.longest, line.max_points)
      and if line.price is some(price) {
        grade.price == price
      } else {
        is_default_price(grade.price, old @open_grades(), line.name)
      }
  }

  // Grades come best first, so a new one never outranks an earlier one unless the table prices it.
  claim if succeeds and command is :grade(line) and line.price is none {
    (old @open_grades()).any(earlier => earlier.name == line.name)
      or @grades().last() is some(grade)
        and every earlier in old @open_grades() { grade.price <= earlier.price }
  }

  claim if succeeds and command is :roll(machine) {
    result is :done
      and @stage is :running(Running { roll, .. })
      and roll.machine == machine
      and roll.traveled == 0
      and roll.ledger.grades == old @grades()
      and roll.ledger.flaws.is_empty()
      and roll.ledger.tickets.is_empty()
      and @grades().is_empty()
  }

  // A `flaw`, `extend` or `rescore` changes just that, and the table hears of every regrade.
  claim if succeeds and command is :flaw(change) {
    old @stage is :running(Running { roll: before, .. })
      and result is :regrades(tickets)
      and @stage is :running(Running { roll: after, .. })
      and is_changed(before.ledger.flaws, after.ledger.flaws, change)
      and are_regrades_for(tickets, before.ledger, after.ledger, change)
      and after.traveled == before.traveled
  }

  // A report that doesn't go back is accepted, and the table hears of every ticket that it issues.
  // Those are for the planned cuts that can't wait another step.
  claim if command is :at(traveled)
      and old @stage is :running(Running { roll: before, resumed_at })
      and traveled >= max(before.traveled, resumed_at - before.machine.lead) {
    succeeds
      and result is :cuts(tickets)
      and @stage is :running(Running { roll: after, .. })
      and after.traveled == traveled
      and after.ledger.flaws == before.ledger.flaws
      and after.ledger.tickets == before.ledger.tickets + tickets
      and tickets.map(ticket => ticket.to) == before.plan_at(traveled, false)
        .filter(cut => not can_cut(before.machine, traveled + before.machine.step, cut))
  }

  // The end accounts for all of the cloth, and the next roll inherits nothing.
  claim if command is :end(length)
      and old @stage is :running(Running { roll: before, resumed_at })
      and length >= max(before.traveled, resumed_at - before.machine.lead) {
    succeeds
      and result is :closed(closing, _)
      and identical(self, Session {})
      and closing.cuts.map(ticket => ticket.to) == before.plan_at(length, true)
      and covers(before.ledger.tickets + closing.tickets(), length)
      and is_total_of(closing.totals, before.ledger.tickets + closing.tickets())
  }

  // The roll that's handed back to be kept has every ticket that was sent.
  claim if succeeds and result is :closed(closing, ended) {
    old @stage is :running(Running { roll: before, .. })
      and command == :end(ended.traveled)
      and ended.has_ended
      and ended.ledger.flaws == before.ledger.flaws
      and ended.ledger.tickets == before.ledger.tickets + closing.tickets()
  }

  // A ticket that's just been issued has had no regrade.
  claim if succeeds and result is :cuts(tickets) {
    every ticket in tickets { not ticket.is_regraded }
  }

  // Every ticket that's sent is right for the roll's grades, and for all of its flaws so far.
  claim if succeeds and result is :cuts(tickets) | :regrades(tickets) {
    @stage is :running(Running { roll, .. })
      and every ticket in tickets { is_right(ticket, roll.ledger.grades, roll.ledger.flaws) }
  }

  claim if succeeds
      and result is :closed(closing, _)
      and old @stage is :running(Running { roll, .. }) {
    every ticket in closing.tickets() { is_right(ticket, roll.ledger.grades, roll.ledger.flaws) }
  }

  // Only its end stops a roll, and until then it keeps its flaws and its cuts, and never moves
  // back.
  claim if old @stage is :running(Running { roll: before, resumed_at }) and command is not :end(_) {
    @stage is :running(Running { roll: after, resumed_at: still_at })
      and follows(before.ledger, after.ledger)
      and after.machine == before.machine
      and after.traveled >= before.traveled
      and still_at == resumed_at
  }

  match command {
    :grade(line) => @add_grade(line)
    :roll(machine) => @start_roll(machine)
    :flaw(change) => @change_flaws(change)
    :at(traveled) => @advance(traveled)
    :end(length) => @finish(length)
  }
}

fn Session.add_grade(edit self, line: GradeLine) -> Answer {
  if @stage is :refused(_) { @stage = :gathering([]) }
  :gathering(grades) = edit @stage else fail Refusal.roll_running
  if grades.size >= max_grades { fail Refusal.too_many_grades }
  GradeLine { name, shortest, longest, max_points, .. } = line
  price = line.price else default_price(grades, name)
  grades.push(Grade { name, shortest, longest, max_points, price })
  :done
}

// Runs `start`, which starts a roll but may refuse it at any point, as a named one may be. The
// grades then stay for another try, and no `grade` line joins them.
pub fn Session.try_roll(edit self, start: fn(edit Session) -> Answer fails Refusal) -> Answer
    fails Refusal {
  grades = copy @grades()
  start(edit self) catch refusal {
    if not grades.is_empty() { @stage = :refused(grades) }
    fail refusal
  }
}

fn Session.start_roll(edit self, machine: Machine) -> Answer {
  if @has_roll() { fail Refusal.roll_running }
  if @grades().is_empty() { fail Refusal.no_grades }
  @stage = :running(Running { roll: Roll(machine, copy @grades()) })
  :done
}

fn Session.change_flaws(edit self, change: FlawChange) -> Answer {
  :running(running) = edit @stage else fail Refusal.no_roll
  flaws = running.roll.ledger.flaws
  match change {
    :add(_) if flaws.size >= max_flaws => fail Refusal.too_many_flaws
    :extend(number, _) | :rescore(number, _) if number > flaws.size => fail Refusal.no_flaw
    :extend(number, to) if to < flaws[number - 1].to => fail Refusal.moved_back
    else => :regrades(running.roll.change_flaws(change))
  }
}

fn Session.advance(edit self, traveled: Position) -> Answer {
  :running(running) = edit @stage else fail Refusal.no_roll
  if running.is_past(traveled) { fail Refusal.moved_back }
  :cuts(running.roll.advance(traveled))
}

fn Session.finish(edit self, length: Position) -> Answer {
  :running(running) = @stage else fail Refusal.no_roll
  if running.is_past(length) { fail Refusal.moved_back }
  :running(last) = replace(edit @stage, :gathering([])) else panic("a roll was just running")
  var roll = take last.roll
  closing = roll.finish(length)
  :closed(closing, roll)
}

// A report that's repeated after a resume may trail the cloth, but only by the lead that its cuts
// have to spare.
fn Running.is_past(self, traveled: Position) -> Bool {
  traveled < @roll.traveled or traveled + @roll.machine.lead < @resumed_at
}

// Every ticket has a cut, except the one that ends with the roll.
spec fn due_resume_refusal(roll: Roll, standing: Standing) -> Refusal? {
  tickets = roll.ledger.tickets
  if standing.tickets > tickets.size { return :no_ticket }
  if standing.distance < roll.traveled { return :moved_back }
  is_late = any i in standing.tickets..tickets.size {
    tickets[i].to < standing.distance - roll.machine.gap
      and not (roll.has_ended and i == tickets.size - 1)
  }

  if is_late { :too_late } else { none }
}

// Whether a table that has the first `count` tickets is told all that it lacks, and no more.
spec fn is_resumption_of(resumption: Resumption, roll: Roll, count: Int) -> Bool {
  tickets = roll.ledger.tickets
  0 <= count <= tickets.size
    and resumption.flaws == roll.ledger.flaws.size
    and resumption.traveled == roll.traveled
    and resumption.regrades == tickets[..count].filter(ticket => ticket.is_regraded)
    and (if roll.has_ended and count < tickets.size {
      resumption.last is some(last) and resumption.cuts + [last] == tickets[count..]
    } else {
      resumption.last is none and resumption.cuts == tickets[count..]
    })
    and if resumption.totals is some(totals) {
      roll.has_ended
        and is_total_of(totals, tickets)
        and totals.pieces + totals.waste == roll.traveled
    } else {
      not roll.has_ended
    }
}

// Goes on with a kept roll, which becomes the running one unless it has ended.
pub fn Session.resume(edit self, take roll: Roll, standing: Standing) -> Resumption fails Refusal
    uses nothing {
  proved require not @has_roll()

  // It's refused only when it has to be, and then it changes nothing.
  claim if due_resume_refusal(old roll, standing) is some(due) {
    fails reason and reason == due
  } else {
    succeeds
  }

  claim if fails { identical(self, old self) }
  claim if succeeds { is_resumption_of(result, old roll, standing.tickets) }

  // No cut is sent again that has passed the knife.
  claim if succeeds {
    every ticket in result.cuts {
      ticket.to >= max(standing.distance, (old roll).traveled) - (old roll).machine.gap
    }
  }

  // The roll goes on just as it was kept, and no grades are left for a next one.
  claim if succeeds {
    if (old roll).has_ended {
      identical(self, Session {})
    } else {
      @stage is :running(after) and after.roll == old roll and after.resumed_at == standing.distance
    }
  }

  tickets = roll.ledger.tickets
  if standing.tickets > tickets.size { fail Refusal.no_ticket }
  if standing.distance < roll.traveled { fail Refusal.moved_back }

  var cuts = copy tickets[standing.tickets..]
  last: Ticket? = if roll.has_ended { cuts.pop() } else { none }
  knife = standing.distance - roll.machine.gap
  if cuts.any(ticket => ticket.to < knife) { fail Refusal.too_late }

  resumption = Resumption {
    flaws: roll.ledger.flaws.size,
    traveled: roll.traveled,
    regrades: tickets[..standing.tickets].filter(ticket => ticket.is_regraded),
    cuts,
    last,
    totals: roll.totals(),
  }

  @stage = if roll.has_ended {
    :gathering([])
  } else {
    :running(Running { roll, resumed_at: standing.distance })
  }

  resumption
}
