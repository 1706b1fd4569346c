// The slow model tries every set of cuts, and shares no code with the planner.
import ./cloth { Flaw }
import ./grades { Grade }
import ./planner { View }

// What a centimeter of the stretch sells for, which is 0 for waste.
fn model_price(grades: [Grade], flaws: [Flaw], from: Int, to: Int, may_grow: Bool) -> Int {
  centimeters = List.filled_by(to - from, i => from + i)
  var points = 0, price = 0
  for flaw in flaws {
    if centimeters.any(cm => flaw.from <= cm < flaw.to) { points += flaw.severity }
  }

  length = to - from
  for grade in grades {
    is_long_enough = may_grow or length >= grade.shortest
    if is_long_enough and length <= grade.longest and points <= grade.max_points {
      price = max(price, grade.price)
    }
  }

  price
}

pub fn model_loss(grades: [Grade], flaws: [Flaw], from: Int, to: Int, may_grow: Bool) -> Int {
  var top = 1
  for grade in grades { top = max(top, grade.price) }
  (top - model_price(grades, flaws, from, to, may_grow)) * (to - from)
}

// Returns the least loss from `from` on, and the ends of its stretches. In a tie, a stretch that's
// sure of its grade wins, and then the one that ends latest.
pub fn model_plan(grades: [Grade], flaws: [Flaw], view: View, from: Int) -> (Int, List<Int>) {
  var best = (model_loss(grades, flaws, from, view.table, not view.is_end), List<Int>())
  var is_sure = best.0 == model_loss(grades, flaws, from, view.table, false)
    and model_price(grades, flaws, from, view.table, false) > 0
  for cut in reverse max(from + 1, view.earliest)..view.table {
    (later_loss, later_cuts) = model_plan(grades, flaws, view, cut)
    loss = model_loss(grades, flaws, from, cut, false) + later_loss
    is_piece = model_price(grades, flaws, from, cut, false) > 0
    if loss < best.0 or (loss == best.0 and is_piece and not is_sure) {
      best = (loss, [cut] + later_cuts)
      is_sure = is_piece
    }
  }

  best
}
