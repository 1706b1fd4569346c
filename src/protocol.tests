test "a grade's price is optional" {
  line = GradeLine { name: "1ª", shortest: 50, longest: 500_000, max_points: 0, price: none }
  expect parse_request("grade 1ª 50 500000 0") == :command(:grade(line))
  expect parse_request(" grade  1ª 50 500000 0 9 ")
    == :command(:grade(GradeLine { ..line, price: 9 }))
}

test "a grade that makes no sense isn't a command" {
  line = each(
    "",
    "grade A 300 600",
    "grade A 300 600 4 100 1",
    "grade A 600 300 4",
    "grade A 49 600 4",
    "grade A 300 500001 4",
    "grade A 300 600 -1",
    "grade A 300 600 4 0",
    "grade A 300 600 99999999999999999999",
    "grade A 3.5 600 4",
    "grade waste 300 600 4",
    "grade A\u{1b} 300 600 4",
    "grade abcdefghijklmnopqrstuvwxyz0123456 300 600 4",
  )
  expect parse_request(line) is none
}

test "the other commands are read up to their limits" {
  expect parse_request("roll 5000 4000 1000")
    == :command(:roll(Machine { gap: 5000, lead: 4000, step: 1000 }))
  expect parse_request("flaw 499990 10 0")
    == :command(:flaw(:add(Flaw { from: 499_990, to: 500_000, severity: 0 })))
  expect parse_request("extend 1 0") == :command(:flaw(:extend(1, 0)))
  expect parse_request("extend 20000 500000") == :command(:flaw(:extend(20_000, 500_000)))
  expect parse_request("rescore 1 0") == :command(:flaw(:rescore(1, 0)))
  expect parse_request("rescore 20000 1000000") == :command(:flaw(:rescore(20_000, 1_000_000)))
  expect parse_request("at 0") == :command(:at(0))
  expect parse_request("end 500000") == :command(:end(500_000))
}

test "a line that's past a limit isn't a command" {
  line = each(
    "roll 5001 50 25",
    "roll 74 50 25",
    "roll 500 0 25",
    "roll 500 50 0",
    "flaw 499990 11 1",
    "flaw 100 0 1",
    "flaw 100 1 1000001",
    "flaw 100 1",
    "extend 0 400",
    "extend 20001 400",
    "extend 1 500001",
    "extend 1 -1",
    "extend 1",
    "extend 1 400 5",
    "at -1",
    "at 500001",
    "end",
  )
  expect parse_request(line) is none
}

test "no line makes the parser panic" (line: List<u8>) { _ = parse_request(line) }

test "a roll's name is formed like a grade's" {
  expect parse_request("roll 500 50 200 ../1ª")
    == :named_roll(Machine { gap: 500, lead: 50, step: 200 }, "../1ª")

  line = each("roll 500 50 200 NAME", "resume NAME 0 0", "tickets NAME", "forget NAME")
  expect parse_request(line.replace("NAME", "R".repeat(32))) is not none
  expect parse_request(line.replace("NAME", each("R".repeat(33), "waste", "R\u{1b}", "R 1")))
    is none
}

test "a resume's numbers run from 0 to 500,000" {
  expect parse_request("resume R 500000 0")
    == :resume("R", Standing { tickets: 500_000, distance: 0 })
  expect parse_request("resume R 0 500000")
    == :resume("R", Standing { tickets: 0, distance: 500_000 })
  expect parse_request("resume R {each("500001 0", "0 500001", "-1 0", "0 -1", "0")}") is none
}
