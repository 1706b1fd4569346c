test "a grade's price is optional" {
  line = GradeLine { name: "1ª", shortest: 50, longest: 500_000, max_points: 0, price: none }
  expect parse_command("grade 1ª 50 500000 0") == :grade(line)
  expect parse_command(" grade  1ª 50 500000 0 9 ") == :grade(GradeLine { ..line, price: 9 })
}

test "a grade that makes no sense isn't a command" {
  line = each(
    "",
    "grade A 300 600",
    "grade A 300 600 4 100 1",
    "grade A 600 300 4",
    "grade A 49 600 4",
    "grade A 300 500001 4",
    "grade A 300 600 -1",
    "grade A 300 600 4 0",
    "grade A 300 600 99999999999999999999",
    "grade A 3.5 600 4",
    "grade waste 300 600 4",
    "grade A\u{1b} 300 600 4",
    "grade abcdefghijklmnopqrstuvwxyz0123456 300 600 4",
  )
  expect parse_command(line) is none
}

test "no line makes the parser panic" (line: List<u8>) { _ = parse_command(line) }
