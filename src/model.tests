// The slow model tries every set of cuts, and shares no code with the planner.
import ./cloth { Flaw }
import ./grades { Grade }
import ./planner { View }

pub fn model_loss(grades: [Grade], flaws: [Flaw], from: Int, to: Int, may_grow: Bool) -> Int {
  centimeters = List.filled_by(to - from, i => from + i)
  var points = 0, top = 1
  for flaw in flaws {
    if centimeters.any(cm => flaw.from <= cm < flaw.to) { points += flaw.severity }
  }

  for grade in grades { top = max(top, grade.price) }
  length = to - from
  var least = top * length
  for grade in grades {
    is_long_enough = may_grow or length >= grade.shortest
    if is_long_enough and length <= grade.longest and points <= grade.max_points {
      least = min(least, (top - grade.price) * length)
    }
  }

  least
}

// Returns the least loss from `from` on, and the ends of its stretches, as late as they can be.
pub fn model_plan(grades: [Grade], flaws: [Flaw], view: View, from: Int) -> (Int, List<Int>) {
  var best = (model_loss(grades, flaws, from, view.table, not view.is_end), List<Int>())
  for cut in reverse max(from + 1, view.earliest)..view.table {
    (later_loss, later_cuts) = model_plan(grades, flaws, view, cut)
    loss = model_loss(grades, flaws, from, cut, false) + later_loss
    if loss < best.0 { best = (loss, [cut] + later_cuts) }
  }

  best
}
