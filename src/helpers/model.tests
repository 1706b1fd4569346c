// The slow model tries every set of cuts, and shares no code with the planner.
import ../cloth { Flaw }
import ../grades { Grade }
import ../planner { View }

// What a centimeter of the stretch sells for, which is 0 for waste.
fn model_price(grades: [Grade], flaws: [Flaw], from: Int, to: Int, may_grow: Bool) -> Int {
  centimeters = List.filled_by(to - from, i => from + i)
  var points = 0, price = 0
  for flaw in flaws {
    if centimeters.any(cm => flaw.from <= cm < flaw.to) { points += flaw.severity }
  }

  length = to - from
  for grade in grades {
    is_long_enough = may_grow or length >= grade.shortest
    if is_long_enough and length <= grade.longest and points <= grade.max_points {
      price = max(price, grade.price)
    }
  }

  price
}

pub fn model_loss(grades: [Grade], flaws: [Flaw], from: Int, to: Int, may_grow: Bool) -> Int {
  var top = 1
  for grade in grades { top = max(top, grade.price) }
  (top - model_price(grades, flaws, from, to, may_grow)) * (to - from)
}

// Whether a stretch that follows waste may end at `to`. At the table, it may still grow.
fn is_no_bet(grades: [Grade], flaws: [Flaw], view: View, from: Int, to: Int) -> Bool {
  piece_ends = List
    .filled_by(view.table - from, i => from + 1 + i)
    .filter(end => end >= view.earliest and model_price(grades, flaws, from, end, false) > 0)
  could_grow = not view.is_end and model_price(grades, flaws, from, view.table, true) > 0

  if piece_ends.has(to) { return true }
  if not could_grow { return piece_ends.is_empty() }
  to == view.table and (piece_ends.is_empty() or piece_ends.any(end => end >= view.next_earliest))
}

// Returns the least loss from `from` on, and the end of the first stretch. In a tie, a stretch
// that's sure of its grade wins, and then the one that ends latest.
pub fn model_choice(
  grades: [Grade],
  flaws: [Flaw],
  view: View,
  from: Int,
  may_bet: Bool,
) -> (Int, Int) {
  var best = (Int.max_value(), from), is_best_sure = false
  for to in reverse max(from + 1, view.earliest)..=view.table {
    if not may_bet and not is_no_bet(grades, flaws, view, from, to) { continue }
    own_loss = model_loss(grades, flaws, from, to, to == view.table and not view.is_end)
    loss = own_loss
      + if to == view.table { 0 } else { model_choice(grades, flaws, view, to, true).0 }
    is_sure = own_loss == model_loss(grades, flaws, from, to, false)
      and model_price(grades, flaws, from, to, false) > 0
    if loss < best.0 or (loss == best.0 and is_sure and not is_best_sure) {
      best = (loss, to)
      is_best_sure = is_sure
    }
  }

  best
}

pub fn model_cuts(grades: [Grade], flaws: [Flaw], view: View) -> List<Int> {
  var cuts = List<Int>(), from = Int(view.last_cut), may_bet = not view.is_after_waste
  loop {
    to = model_choice(grades, flaws, view, from, may_bet).1
    if to == view.table { return cuts }
    cuts.push(to)
    may_bet = model_price(grades, flaws, from, to, false) > 0
    from = to
  }
}
