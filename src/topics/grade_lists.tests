// Which grades a roll gets, and at what prices, also after a `roll` was refused.
import random
import server/scenarios
import /src/helpers/audit { Audit }
import /src/helpers/sample_rolls { flawed_end, grades, open_roll, scrapped, sold_as_a }
import /src/helpers/scene { send, with_server }

with scenarios

test "a price decides between a strip and a lower grade" {
  rest = "roll 1000 50 200\nflaw 400 20 6\nend 800\n"
  with_server(() => {
    expect send("a", "grade A 300 600 4 100\ngrade B 300 600 9 99\n{rest}")
      .ends_with("total 800 0\nok\n")
    expect send("a", "grade A 300 600 4 100\ngrade B 300 600 9 50\n{rest}")
      .ends_with("total 780 20\nok\n")
  })
}

test "a grade that's listed after a repeated name doesn't outrank the better ones" {
  five_grades = "grade A 3000 6000 2\ngrade B 3000 6000 8\ngrade C 3000 6000 20\n"
    + "grade A 1000 1500 0\ngrade D 3000 6000 99\n"
  with_server(() => {
    expect send("a", "{five_grades}roll 500 50 200\nflaw 0 4000 15\nend 4000\n")
      == "ok\n".repeat(7) + "ticket 1 0 4000 C 15\ntotal 4000 0\nok\n"
  })
}

test "each table may give sixteen grades" {
  with_server(() => {
    expect send("a", "grade A 300 600 4\r\n".repeat(16)) == "ok\n".repeat(16)
    expect send("a", "grade B 100 600 10\n") == "refused too_many_grades\n"
    expect send("b", "grade B 100 600 10\n") == "ok\n"
  })
}

test "after a refused roll, new grades replace its own, and another name alone keeps them" {
  (next_roll, ending) =
    each(("grade A 300 600 2\nroll 500 50 200 R6\n", scrapped), ("roll 500 50 200 R7\n", sold_as_a))
  with_server(is_saving: true, () => {
    open_roll("a")
    expect send("b", "grade A 300 600 50\nroll 500 50 200 R1\n") == "ok\nrefused name_taken\n"
    expect send("b", next_roll) == "ok\n".repeat(next_roll.count("\n"))
    expect send("b", flawed_end) == ending
  })
}

test "a refused roll's grades count toward neither the sixteen lines nor a default price" {
  with_server(is_saving: true, () => {
    open_roll("a")
    expect send("b", "grade A 300 600 50\n".repeat(16)) == "ok\n".repeat(16)
    expect send("b", "roll 500 50 200 R1\nat 200\n") == "refused name_taken\nrefused no_roll\n"
    expect send("b", "grade B 300 600 20\ngrade A 300 600 20\nroll 500 50 200 R8\n")
      == "ok\nok\nok\n"
    expect send("b", "end 600\n") == "ticket 1 0 600 B 0\ntotal 600 0\nok\n"
  })
}

test "without a data folder, new grades replace those of a named roll" {
  with_server(() => {
    expect send("a", "grade A 300 600 50\nroll 500 50 200 R1\n") == "ok\nrefused not_saving\n"
    expect send("a", "grade A 300 600 2\nroll 500 50 200\n") == "ok\nok\n"
    expect send("a", flawed_end) == scrapped
  })
}

test "a refused resume takes no roll and drops no grades, and one that's accepted drops them" {
  with_server(is_saving: true, () => {
    open_roll("a")
    expect send("b", "{grades}resume R1 3 1000\nroll 500 50 200\n")
      == "ok\nok\nrefused no_ticket\nok\n"
    expect send("a", "at 1000\n") == "ok\n"
    for _ in 0..2 {  // The roll has ended by the second time.
      _ = send("c", "{grades}resume R1 2 1200\nend 1200\n")
      expect send("c", "roll 500 50 200\n") == "refused no_grades\n"
    }
  })
}

// Some lines of a table that keeps changing its mind, and mostly asks for names that are taken.
fn undecided_lines(edit rng: random.Rng) -> List<Text> {
  price = if rng.below(3) == 0 { "{1 + rng.below(100)}" } else { "" }
  grade = "grade G{rng.below(3)} 300 600 {rng.below(50)} {price}"
  match rng.below(14) {
    0..=3 => [grade]
    4 => List.filled(15 + rng.below(3), grade)
    5..=7 => ["roll 500 50 200 R{rng.below(3)}"]
    8 => ["roll 500 50 200 new-{rng.below(1000)}"]
    9 => ["roll 500 50 200"]
    10 => [["resume R9 0 0", "tickets R9", "forget R9", "at 0"][rng.below(4)]]
    else => ["flaw 0 600 {rng.below(50)}", "end 600"]
  }
}

test "whichever rolls are refused, a roll has just the grades that were given for it" {
  is_saving = each(true, false)
  var rng = random.new(each(0..4)), audit = Audit(is_saving)
  with_server(is_saving, () => {
    for _ in 0..600 {
      for line in undecided_lines(edit rng) { audit.check(line, send("a", "{line}\n")) }
    }
  })

  expect audit.rolls_ended > 15
}

test "a refused grade doesn't end its list" {
  with_server(is_saving: true, () => {
    expect send("a", "grade A 300 600 8\n".repeat(16)) == "ok\n".repeat(16)
    expect send("a", "grade B 300 600 50\n".repeat(2)) == "refused too_many_grades\n".repeat(2)
    expect send("a", "roll 500 50 200\n{flawed_end}") == "ok\n{scrapped}"
  })
}

test "grades outlast several refusals, but not their roll" {
  with_server(is_saving: true, () => {
    expect send("a", "grade A 300 600 8\nroll 500 50 200 U1\nend 0\n") == "ok\nok\ntotal 0 0\nok\n"
    expect send("a", "grade A 300 600 8\n") == "ok\n"
    expect send("a", "roll 500 50 200 U1\n".repeat(2)) == "refused name_taken\n".repeat(2)
    expect send("a", "forget U1\nroll 500 50 200 U1\n") == "ok\nok\n"
    expect send("a", "end 600\n") == "ticket 1 0 600 A 0\ntotal 600 0\nok\n"
    expect send("a", "roll 500 50 200\n") == "refused no_grades\n"
  })
}
