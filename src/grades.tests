const first = Grade { name: "A", shortest: 300, longest: 600, max_points: 4, price: 100 }
const second = Grade { name: "B", shortest: 100, longest: 600, max_points: 10, price: 75 }

fn name_for(grades: [Grade], length: Int, points: Int) -> Text {
  best_grade(grades, length, points)?.name else "waste"
}

test "a piece that's exactly at a limit gets the grade, and one that's past it doesn't" {
  grades = each([first, second], [second, first])
  expect name_for(grades, 300, 4) == "A"
  expect name_for(grades, 600, 4) == "A"
  expect name_for(grades, 299, 4) == "B"
  expect name_for(grades, 300, 5) == "B"
  expect name_for(grades, 601, 0) == "waste"
  expect name_for(grades, 99, 0) == "waste"
  expect name_for(grades, 300, 11) == "waste"
}

test "of two grades with the same price, the first wins" {
  expect name_for([first, Grade { ..second, price: 100 }], 400, 0) == "A"
  expect name_for([Grade { ..second, price: 100 }, first], 400, 0) == "B"
}

test "a grade without a price is worth three quarters of the cheapest before it" {
  expect default_price([], "A") == 100
  expect default_price([first], "B") == 75
  expect default_price([first, second], "C") == 57
  expect default_price([first, second, first], "C") == 57
  expect default_price([first, second], "A") == 100
  expect default_price([Grade { ..first, price: 1 }], "B") == 1
}

test "a name that has had two prices defaults to the first" {
  later_price = each(60, 140)
  expect default_price([first, second, Grade { ..first, price: later_price }], "A") == 100
}
