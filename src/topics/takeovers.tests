// Which connection has a named roll, also when two act at once.
import tasks
import server/scenarios { close, set_disk_fault, wait }
import /src/helpers/resuming_table { ResumingTable, listed }
import /src/helpers/sample_rolls { open_roll, two_tickets }
import /src/helpers/scene { send, with_server }

with scenarios

test "a resume takes the roll from a connection that still looks alive" {
  with_server(is_saving: true, () => {
    open_roll("a")
    expect send("b", "tickets R1\nforget R1\n") == "{two_tickets}ok\nrefused roll_running\n"
    expect send("b", "resume R1 2 1000\n") == "resumed 2 1000\nok\n"
    expect send("a", "flaw 10 5 99\n") == "refused no_roll\n"
    expect send("a", "tickets R1\n") == "{two_tickets}ok\n"

    // The first can take it back, and the second's end then doesn't disturb it.
    expect send("a", "resume R1 2 1000\n") == "resumed 2 1000\nok\n"
    close("b")
    expect send("a", "forget R1\n") == "refused roll_running\n"
    expect send("a", "at 1200\n") == "cut 900\nticket 3 600 900 A 0\nok\n"
  })
}

test "a connection that was told goodbye no longer has its roll, though it's still open" {
  line = each("nonsense", "x".repeat(300))
  with_server(is_saving: true, () => {
    open_roll("a")
    expect send("a", "{line}\n") == "bye bad_line\n"
    expect send("b", "forget R1\n") == "ok\n"
  })
}

test "a resume during a save has all that the old connection was told, and the last word" {
  delay = each(0ms, 5ms, 15ms, 25ms, 45ms)
  with_server(is_saving: true, () => {
    _ = ResumingTable.start("R1", [])
    set_disk_fault(:slow(10ms))
    (first, second) = simulate(
      only: [],
      () => tasks.all(
        () => send("R1", "flaw 0 100 1\n".repeat(3)),
        () => {
          wait(delay)
          send("b", "resume R1 0 0\nend 100\n")
        },
      ),
    )

    flaws = first.count("ok\n")
    expect first == "ok\n".repeat(flaws) + "refused no_roll\n".repeat(3 - flaws)
    expect second == "resumed {flaws} 0\nok\nticket 1 0 100 A {flaws}\ntotal 100 0\nok\n"
    expect listed("office") == ["0 100 A {flaws}"]
  })
}

test "a roll is either forgotten or resumed, and never both" {
  with_server(is_saving: true, () => {
    _ = ResumingTable.start("R1", [])
    close("R1")
    set_disk_fault(:slow(10ms))
    answers = simulate(only: [], () => {
      tasks.all(() => send("a", "resume R1 0 0\n"), () => send("b", "forget R1\n"))
    })

    expect answers == ("resumed 0 0\nok\n", "refused roll_running\n")
      or answers == ("refused unknown_roll\n", "ok\n")
  })
}

test "a table whose roll was taken starts afresh" {
  closing = "ticket 1 0 600 A 0\ntotal 600 0\nok\n"
  with_server(is_saving: true, () => {
    expect send("a", "grade A 300 600 8\nroll 500 50 200 U2\nat 200\n") == "ok\nok\nok\n"
    expect send("b", "resume U2 0 200\n") == "resumed 0 200\nok\n"
    expect send("a", "roll 500 50 200\n") == "refused no_grades\n"
    expect send("a", "grade B 300 600 20\nroll 500 50 200\nflaw 100 400 9\n") == "ok\nok\nok\n"
    expect send("a", "end 600\n") == "ticket 1 0 600 B 9\ntotal 600 0\nok\n"
    expect send("b", "end 600\n") == closing
    expect send("b", "tickets U2\n") == closing
  })
}
