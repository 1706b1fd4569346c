// A roll's name, and listing, forgetting and counting the rolls that are kept.
import codec
import tasks
import server/scenarios { close, read_file, set_disk_fault }
import /src/helpers/sample_rolls {
  flawed_end, grades, last_tickets, open_roll, scrapped, sold_as_a, two_tickets,
}
import /src/helpers/scene { interrupt, send, with_server }

with scenarios

test "a roll's tickets can be listed while it runs, and have a total once it has ended" {
  with_server(is_saving: true, () => {
    open_roll("a")
    expect send("a", "tickets R1\n") == "{two_tickets}ok\n"
    expect send("b", "tickets R1\ntickets R2\n") == "{two_tickets}ok\nrefused unknown_roll\n"
    expect send("a", "end 1200\n") == "cut 900\n{last_tickets}ok\n"

    // The connection's next roll has no name, and is no part of the last.
    expect send("a", "{grades}roll 500 50 200\nend 300\n").ends_with("total 300 0\nok\n")
    expect send("b", "tickets R1\n") == "{two_tickets}{last_tickets}ok\n"
  })
}

test "a name that's taken is refused after the other refusals, and the grades stay" {
  with_server(is_saving: true, () => {
    open_roll("a")
    expect send("a", "roll 500 50 200 R1\n") == "refused roll_running\n"
    expect send("b", "roll 500 50 200 R1\n") == "refused no_grades\n"
    expect send("b", "{grades}roll 500 50 200 R1\nat 1\n")
      == "ok\nok\nrefused name_taken\nrefused no_roll\n"
    expect send("b", "roll 500 50 200 R2\nend 0\ntickets R2\n")
      == "ok\n" + "total 0 0\nok\n".repeat(2)
  })
}

test "a table that lost the answer to its roll asks again, and picks another name if it's taken" {
  opening = "grade A 300 600 2\nroll 500 50 200 R5\n"
  is_own = each(false, true)
  with_server(is_saving: true, () => {
    if not is_own {
      expect send("a", "grade A 300 600 50\nroll 500 50 200 R5\n") == "ok\nok\n"
    }

    _ = send("b", opening)
    close("b")
    expect send("b", opening) == "ok\nrefused name_taken\n"
    expect send("b", "roll 500 50 200 R9\n{flawed_end}") == "ok\n{scrapped}"
    if is_own {
      expect send("office", "tickets R5\nforget R5\n") == "ok\nok\n"  // It was left behind, empty.
    } else {
      expect send("a", flawed_end) == sold_as_a
    }
  })
}

test "of tables that ask for one name at once, just one gets it" {
  with_server(is_saving: true, () => {
    set_disk_fault(:slow(10ms))
    answers = simulate(only: [], () => tasks.map_index(3, i => {
      _ = send("table-{i}", grades)
      send("table-{i}", "roll 500 50 200 R1\n")
    }))

    expect answers.sorted() == ["ok\n", "refused name_taken\n", "refused name_taken\n"]
  })
}

test "names that look alike, or like paths, are different rolls in the folder" {
  names: List<Text> = ["R1", "r1", "../R1", "..", "/", ".probe", "é".repeat(16)]
  with_server(is_saving: true, () => {
    for i, name in names {
      _ = send("a", "{grades}roll 500 50 200 {name}\nend {i + 1}\n")
    }

    interrupt(:crash)
    for i, name in names {
      expect send("a", "tickets {name}\n") == "ticket 1 0 {i + 1} waste 0\ntotal 0 {i + 1}\nok\n"
    }

    expect read_file("mill/R1") is none
    expect send("a", "{grades}roll 500 50 200 {"R".repeat(33)}\n") == "ok\nok\nbye bad_line\n"
  })
}

test "without a data folder, the lines for named rolls are refused before all else" {
  line = each("roll 500 50 200 R1", "resume R1 0 0", "tickets R1", "forget R1")
  with_server(() => {
    expect send("a", "{line}\n") == "refused not_saving\n"
    expect send("a", "{grades}roll 500 50 200\n{line}\n") == "ok\nok\nok\nrefused not_saving\n"
  })
}

test "a roll that's forgotten frees its name, and leaves nothing to the next" {
  with_server(is_saving: true, () => {
    open_roll("a")
    _ = send("a", "end 1200\n")
    interrupt(:shutdown)
    _ = send("a", "resume R1 2 1230\ngrade A 300 300 8\n")
    expect send("a", "roll 500 50 200 R1\n") == "refused name_taken\n"
    expect send("a", "forget R1\ntickets R1\nforget R1\n")
      == "ok\n" + "refused unknown_roll\n".repeat(2)
    expect send("a", "roll 500 50 200 R1\n") == "ok\n"
    interrupt(:shutdown)
    expect send("a", "resume R1 0 0\n") == "resumed 0 0\nok\n"
  })
}

test "10,000 rolls are kept, and no more" {
  paths = List.filled_by(9998, i => "mill/rolls/{codec.hex("old-{i}")}.roll") + ["mill/rolls/notes"]
  with_server(is_saving: true, files: paths.map(path => (path[..], "".bytes)), () => {
    open_roll("a")

    // A roll that wasn't saved takes no place.
    set_disk_fault(:full)
    expect send("b", "{grades}roll 500 50 200 lost\n") == "ok\nok\nbye not_saved\n"

    set_disk_fault(:slow(10ms))
    answers = tasks.map_index(2, i => {
      _ = send("table-{i}", grades)
      send("table-{i}", "roll 500 50 200 new-{i}\n")
    })

    expect answers.sorted() == ["ok\n", "refused too_many_rolls\n"]

    set_disk_fault(:ok)
    interrupt(:crash)
    expect send("a", "{grades}roll 500 50 200 R1\nroll 500 50 200 R2\n")
      == "ok\nok\nrefused name_taken\nrefused too_many_rolls\n"
    expect send("a", "forget old-7\nroll 500 50 200 R2\n") == "ok\nok\n"

    // A roll that finds no place leaves no grades among the next one's.
    expect send("c", "grade A 300 600 50\nroll 500 50 200 R3\n") == "ok\nrefused too_many_rolls\n"
    expect send("c", "grade A 300 600 2\nroll 500 50 200\n{flawed_end}") == "ok\nok\n{scrapped}"
  })
}

test "a number is read by its value, and a name by its bytes" {
  closing = "ticket 1 0 600 A 0\ntotal 600 0\nok\n"
  with_server(is_saving: true, () => {
    expect send("a", "grade A 300 600 8\nroll 0500 050 0200 007\n") == "ok\nok\n"
    expect send("a", "end 0600\n") == closing
    expect send("a", "tickets 007\n") == closing
    expect send("a", "tickets 7\n") == "refused unknown_roll\n"
  })
}

test "a bad line comes before not_saving" {
  line = each(
    "roll 500 50 200 waste",
    "roll 500 50 451 U5",
    "roll 500 50 200 U5 U6",
    "resume U5 0 +1",
    "tickets",
    "FORGET U5",
  )
  with_server(() => { expect send("a", "{line}\n") == "bye bad_line\n" })
}
