import random
import ./helpers/model { model_cuts }

const first = Grade { name: "A", shortest: 300, longest: 600, max_points: 4, price: 100 }
const second = Grade { name: "B", shortest: 200, longest: 600, max_points: 10, price: 75 }

// The view of a roll's first stretch, from a table whose step is 1 cm.
fn first_view(earliest: Position, table: Position) -> View {
  View {
    last_cut: 0,
    earliest,
    next_earliest: earliest + 1,
    table,
    is_end: false,
    is_after_waste: false,
  }
}

// Plans for a stretch that began at 0, with 2 m in sight.
fn plan_at(table: Position, flaws: [Flaw]) -> List<Position> {
  plan_cuts([first, second], flaws, first_view(table - 200, table))
}

test "clean cloth is cut at the longest length" {
  expect plan_at(600, []) == []
  expect plan_at(601, []) == [600]
}

test "a flaw that the grade allows is kept" {
  expect plan_at(500, [Flaw { from: 400, to: 410, severity: 4 }]) == []
}

test "a piece ends early, so that the next one takes the flaw that would be too many" {
  flaws = [Flaw { from: 50, to: 51, severity: 3 }, Flaw { from: 400, to: 410, severity: 3 }]
  expect plan_at(500, flaws) == [400]
}

test "a flaw that no grade allows is cut out, and no more cloth with it" {
  expect plan_at(500, [Flaw { from: 400, to: 410, severity: 11 }]) == [400, 410]
}

test "a short flaw is cut out to save a grade, and a long one is kept at the lower grade" {
  expect plan_at(500, [Flaw { from: 400, to: 410, severity: 6 }]) == [400, 410]
  expect plan_at(500, [Flaw { from: 400, to: 490, severity: 6 }]) == [400]
}

test "a short start is scrapped only if the cloth in sight pays for it" {
  flaws = [Flaw { from: 30, to: 40, severity: 6 }]
  view = first_view(1, 160)
  expect plan_cuts([first, second], flaws, view) == []
  expect plan_cuts([first, second], flaws, View { ..view, table: 161 }) == [40]
  expect plan_at(201, flaws) == [40]
  expect plan_at(201, [Flaw { from: 50, to: 60, severity: 6 }]) == [200]
}

test "at the roll's end, a piece is shortened so that the rest isn't waste" {
  expect plan_cuts([first], [], View { ..first_view(350, 700), is_end: true }) == [400]
}

test "after waste, a start that could become a piece isn't scrapped" {
  flaws = [Flaw { from: 30, to: 40, severity: 6 }]
  expect plan_cuts([first, second], flaws, View { ..first_view(1, 161), is_after_waste: true })
    == []
}

test "after waste, a stretch waits for a dearer grade until its last piece can't" {
  grades = [Grade { ..first, shortest: 600 }, Grade { ..second, longest: 300 }]
  expect plan_cuts(grades, [], View { ..first_view(299, 500), is_after_waste: true }) == []
  expect plan_cuts(grades, [], View { ..first_view(300, 500), is_after_waste: true }) == [300]
  expect plan_cuts(grades, [], first_view(300, 500)) == []
}

test "the plan is the best of all possible plans" {
  is_after_waste = each(false, true)
  var rng = random.new(1)
  for _ in 0..1500 {
    grades = List.filled_by(rng.below(4), _ => {
      shortest = 1 + rng.below(7)
      longest = shortest + rng.below(5)
      Grade { name: "G", shortest, longest, max_points: rng.below(6), price: 1 + rng.below(6) }
    })

    flaws = List.filled_by(rng.below(7), _ => {
      from = rng.below(20)
      Flaw { from, to: from + 1 + rng.below(4), severity: rng.below(6) }
    })

    last_cut = rng.below(4)
    earliest = last_cut + 1 + rng.below(6)
    table = earliest + rng.below(10)
    next_earliest = earliest + rng.below(table - earliest + 1)
    view = View {
      last_cut,
      earliest,
      next_earliest,
      table,
      is_end: rng.below(2) == 0,
      is_after_waste,
    }

    expect plan_cuts(grades, flaws, view).map(cut => Int(cut)) == model_cuts(grades, flaws, view)
  }
}
