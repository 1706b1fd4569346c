// A roll on its way from the table to the knife. This decides when a planned cut is ordered.
import ./cloth { FlawChange, Position }
import ./grades { Grade }
import ./ledger { Ledger, Ticket, Totals, can_change, is_total_of }
import ./planner { View, plan_cuts }

pub type Span = Int where 1 <= it <= 5000

pub data Machine {
  gap: Span,   // the cloth between the table and the knife
  lead: Span,  // the notice that the cutter needs
  step: Span,  // the farthest that the cloth should move between two reports
} where lead + step <= gap

// Whether a cut is in cloth that the table has seen, and far enough from the knife to be made.
pub spec fn can_cut(machine: Machine, traveled: Int, cut: Int) -> Bool {
  knife = traveled - machine.gap
  cut - knife >= machine.lead and cut < traveled
}

pub type Roll {
  pub readonly machine: Machine,
  pub readonly ledger: Ledger,
  pub readonly traveled: Position = 0,
  pub readonly has_ended: Bool = false,
}
  claim @ledger.ticketed_to <= @traveled
  claim if @has_ended { @ledger.ticketed_to == @traveled }

// The cuts that the planner wants at a report, given all of the cloth that can be cut by then.
pub spec fn Roll.plan_at(self, traveled: Position, is_end: Bool) -> [Position] {
  last_cut = @ledger.ticketed_to
  if traveled <= last_cut { return [] }
  knife = traveled - @machine.gap
  plan_cuts(@ledger.grades, @ledger.flaws, View {
    last_cut,
    earliest: max(knife + @machine.lead, last_cut + 1),
    next_earliest: max(knife + @machine.step + @machine.lead, last_cut + 1),
    table: traveled,
    is_end,
    is_after_waste: @ledger.tickets.last() is some(last) and last.grade is none,
  })
}

pub fn Roll.new(machine: Machine, take grades: List<Grade>) -> Roll {
  Roll { machine, ledger: Ledger(grades) }
}

// Returns none if no roll could be in that state.
pub fn Roll.restore(
  machine: Machine,
  take ledger: Ledger,
  traveled: Position,
  has_ended: Bool,
) -> Roll? {
  if ledger.ticketed_to > traveled or (has_ended and ledger.ticketed_to < traveled) { return none }
  Roll { machine, ledger, traveled, has_ended }
}

// Returns the tickets that the change came too late for, corrected.
pub fn Roll.change_flaws(edit self, change: FlawChange) -> List<Ticket> {
  proved require can_change(@ledger.flaws, change)

  @ledger.change_flaws(change)
}

// Moves the cloth on, and orders the cuts that can't wait for the next report. The others are left
// open, since more flaws may come into view. It returns the ticket that ends at each cut.
pub fn Roll.advance(edit self, traveled: Position) -> List<Ticket> {
  proved require traveled >= @traveled and not @has_ended
  claim @traveled == traveled
  claim every ticket in result { can_cut(@machine, traveled, ticket.to) }
  claim every ticket in result { not ticket.is_regraded }
  claim @ledger.tickets == old @ledger.tickets + result

  // No planned cut is missed: it's ordered now, or it can still be made a whole step later.
  claim result.map(ticket => ticket.to) == (old self).plan_at(traveled, false)
    .filter(cut => not can_cut(@machine, traveled + @machine.step, cut))

  @traveled = traveled
  @cut_before(@earliest_cut() + @machine.step, is_end: false)
}

pub data Closing {
  cuts: List<Ticket>,  // the tickets that end at a cut
  last: Ticket?,       // the one that ends with the roll, unless the roll has no cloth
  totals: Totals,
}

pub spec fn Closing.tickets(self) -> [Ticket] {
  if @last is some(last) { @cuts + [last] } else { @cuts }
}

// Orders all the remaining cuts, now that the roll's end has reached the table.
pub fn Roll.finish(edit self, length: Position) -> Closing {
  proved require length >= @traveled and not @has_ended
  claim every ticket in result.cuts { can_cut(@machine, length, ticket.to) }
  claim @ledger.tickets == old @ledger.tickets + result.tickets()
  claim result.cuts.map(ticket => ticket.to) == (old self).plan_at(length, true)
  claim @ledger.ticketed_to == length
  claim result.totals.pieces + result.totals.waste == length
  claim is_total_of(result.totals, @ledger.tickets)

  @traveled = length
  cuts = @cut_before(length, is_end: true)
  last: Ticket? = if @ledger.ticketed_to < length { @ledger.issue(length) } else { none }
  @has_ended = true
  Closing { cuts, last, totals: @ledger.totals() }
}

// A roll has no totals until it has ended.
pub fn Roll.totals(self) -> Totals? {
  if @has_ended { @ledger.totals() } else { none }
}

fn Roll.earliest_cut(self) -> Int { @traveled - @machine.gap + @machine.lead }

fn Roll.cut_before(edit self, limit: Int, is_end: Bool) -> List<Ticket> {
  claim every ticket in result { can_cut(@machine, @traveled, ticket.to) }
  claim @ledger.tickets == old @ledger.tickets + result
  claim result.map(ticket => ticket.to)
    == (old self).plan_at(@traveled, is_end).filter(cut => cut < limit)

  last_cut = @ledger.ticketed_to
  if last_cut == @traveled { return [] }
  view = View {
    last_cut,
    earliest: max(@earliest_cut(), last_cut + 1),
    next_earliest: max(@earliest_cut() + @machine.step, last_cut + 1),
    table: @traveled,
    is_end,
    is_after_waste: @ledger.tickets.last() is some(last) and last.grade is none,
  }

  cuts = plan_cuts(@ledger.grades, @ledger.flaws, view)
  prove cuts == @plan_at(@traveled, is_end)

  var tickets = List<Ticket>()
  for i, cut in cuts {
    invariant tickets.map(ticket => ticket.to) == cuts[..i].filter(each => each < limit)

    if cut >= limit {
      prove cuts[i..].filter(each => each < limit) == []
      break
    }

    tickets.push(@ledger.issue(cut))
  }

  tickets
}
