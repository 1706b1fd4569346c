// Chooses cuts for the cloth between the knife and the table.
//
// A plan's loss is what it gives up against selling all of the cloth up to the table at the top
// price. The planner finds the plan that loses least, to the centimeter, by working back from the
// table. It assumes that a stretch which runs on past the table will reach its grade's length, and
// it's asked again each time the cloth moves.
//
// That assumption lets it bet on unseen cloth, and poor cloth can lose the same bet all along a
// roll. So a stretch that follows waste may not bet.
import ./cloth { Flaw, Length, Position, max_roll_length }
import ./grades { Grade }

pub data View {
  last_cut: Position,       // where the stretch that's under the knife began
  earliest: Position,       // the first place where the knife can still cut
  next_earliest: Position,  // the same at the next report, if that comes a whole step later
  table: Position,          // how far the table has seen
  is_end: Bool,             // whether the roll ends at `table`
  is_after_waste: Bool,     // whether the stretch that ends at `last_cut` is waste
} where last_cut < earliest <= next_earliest <= table

// Returns the cuts that lose least, with no bet straight after waste. If several plans do, it's the
// one that makes sure of a piece first, and then the one whose cuts come latest, which keeps pieces
// long and waste in one strip.
pub fn plan_cuts(grades: [Grade], flaws: [Flaw], view: View) -> List<Position> {
  claim every cut in result { view.earliest <= cut < view.table }
  claim every i in 1..result.size { result[i - 1] < result[i] }

  window = Window(flaws, view)
  var outlets = outlets_for(grades, view.table)

  // The best ways to go on from a cut at each place, starting with `earliest`.
  at_table = Best { overall: Choice { end: view.table, loss: 0 }, piece: no_choice }
  var rest = List.filled(view.table - view.earliest + 1, at_table)
  for from in reverse view.earliest..view.table {
    rest[from - view.earliest] = best_choices(edit outlets, window, rest, from)
  }

  first = best_choices(edit outlets, window, rest, view.last_cut)
  var next = first.choose(outlets, window, view.last_cut, view.is_after_waste)
  var cuts = List<Position>()
  for at in view.earliest..view.table {
    if at == next.end {
      cuts.push(at)
      next = rest[at - view.earliest].choose(outlets, window, at, is_after_waste: not next.is_sure)
    }
  }

  cuts
}

// Where a stretch ends, and the least that it and all the cloth after it can lose.
data Choice {
  end: Int,
  loss: Int,
  is_sure: Bool = false,  // whether it's a piece already, with no need of unseen cloth
}

// Every real choice beats this. An optional in its place slows the planner's inner loop.
const no_choice = Choice { end: 0, loss: Int.max_value() }

fn better(a: Choice, b: Choice) -> Choice {
  if a.loss != b.loss {
    return if a.loss < b.loss { a } else { b }
  }

  if a.is_sure != b.is_sure {
    return if a.is_sure { a } else { b }
  }

  if a.end > b.end { a } else { b }
}

// The best of all the choices for a stretch, and the best of those that are sure.
data Best { overall: Choice, piece: Choice }

// Each call's `from` has to be before the last call's.
fn best_choices(edit outlets: [Outlet], window: Window, rest: [Best], from: Position) -> Best {
  var piece = no_choice, unsure = no_choice
  for edit outlet in outlets {
    if outlet.best_closed(window, rest, from) is some(choice) {
      if choice.is_sure { piece = better(piece, choice) } else { unsure = better(unsure, choice) }
    }

    if outlet.left_open(window, from) is some(choice) { unsure = better(unsure, choice) }
  }

  Best { overall: better(piece, unsure), piece }
}

// After waste, a stretch is only scrapped if it can't become a piece. It may run on past the table
// while it has no piece to lose, or has one that can still be cut at the next report.
fn Best.choose(
  self,
  outlets: [Outlet],
  window: Window,
  from: Position,
  is_after_waste: Bool,
) -> Choice {
  if not is_after_waste { return @overall }

  var best = @piece
  if @piece == no_choice or outlets.any(outlet => outlet.has_later_piece(window, from)) {
    for outlet in outlets {
      if outlet.is_grade and outlet.left_open(window, from) is some(choice) {
        best = better(best, choice)
      }
    }
  }

  if best == no_choice { @overall } else { best }
}

// The flaws as running totals, which give any stretch's points in one subtraction.
type Window {
  view: View,
  begun: List<Int>,  // the points of the flaws that begin before each place from `earliest` on
  ended: List<Int>,  // the points of those that have ended by there
}

fn Window.new(flaws: [Flaw], view: View) -> Window {
  size = view.table - view.earliest + 1
  var begun = List.filled(size, 0), ended = List.filled(size, 0)
  for flaw in flaws {
    if not flaw.touches(view.last_cut, view.table) { continue }
    begun[max(flaw.from + 1 - view.earliest, 0)] += flaw.severity
    if flaw.to <= view.table { ended[max(flaw.to - view.earliest, 0)] += flaw.severity }
  }

  for i in 1..size {
    begun[i] += begun[i - 1]
    ended[i] += ended[i - 1]
  }

  Window { view, begun, ended }
}

// A stretch starts either at the last cut or where the knife can still cut.
fn Window.points(self, from: Int, to: Int) -> Int {
  behind = if from == @view.last_cut { 0 } else { @ended[from - @view.earliest] }
  @begun[to - @view.earliest] - behind
}

// What a stretch can become: a piece of one grade, or waste.
//
// As a stretch's start moves back, so does the range of ends that the limits allow. So the best end
// is a sliding minimum, and a whole plan takes time in proportion to the window's length.
type Outlet {
  shortest: Length,
  longest: Length,
  max_points: Int,
  loss_per_cm: Int,
  is_grade: Bool,
  next_end: Int,                  // the farthest end that hasn't been in range yet
  ends: Deque<Choice> = Deque(),  // those that may yet be the best, farthest and best first
}

fn outlets_for(grades: [Grade], table: Position) -> List<Outlet> {
  top_price = grades.map(grade => Int(grade.price)).max() else 1
  var outlets = grades.map(grade => Outlet {
    shortest: grade.shortest,
    longest: grade.longest,
    max_points: grade.max_points,
    loss_per_cm: top_price - grade.price,
    is_grade: true,
    next_end: table,
  })

  outlets.push(Outlet {
    shortest: 1,
    longest: max_roll_length,
    max_points: Int.max_value(),
    loss_per_cm: top_price,
    is_grade: false,
    next_end: table,
  })

  outlets
}

fn Outlet.has_room(self, window: Window, from: Int, to: Int) -> Bool {
  to - from <= @longest and window.points(from, to) <= @max_points
}

// Whether the stretch has a piece of this grade in sight, whose cut can wait for the next report.
fn Outlet.has_later_piece(self, window: Window, from: Position) -> Bool {
  end = max(from + @shortest, window.view.next_earliest)
  @is_grade and end <= window.view.table and @has_room(window, from, end)
}

// Returns the best end in sight for a stretch that starts at `from`.
fn Outlet.best_closed(edit self, window: Window, rest: [Best], from: Position) -> Choice? {
  earliest = window.view.earliest
  while @next_end >= max(from + @shortest, earliest) {
    // This counts the stretch's loss from position 0, so that it holds for any start.
    loss = @loss_per_cm * @next_end + rest[@next_end - earliest].overall.loss
    while @ends.last() is some(other) and other.loss > loss { @ends.pop_back() }
    @ends.push_back(Choice { end: @next_end, loss })
    @next_end -= 1
  }

  while @ends.first() is some(far) and not @has_room(window, from, far.end) { @ends.pop_front() }
  best = try @ends.first()
  Choice { end: best.end, loss: best.loss - @loss_per_cm * from, is_sure: @is_grade }
}

// Returns the choice of letting a stretch run on past the table. It's only charged for the cloth in
// sight, as every other choice is, since the rest may lose as much whatever is chosen now.
fn Outlet.left_open(self, window: Window, from: Position) -> Choice? {
  View { table, is_end, .. } = window.view
  if is_end or not @has_room(window, from, table) { return none }
  Choice { end: table, loss: @loss_per_cm * (table - from) }
}
