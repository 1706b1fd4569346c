// What a `resume` answers, when it's refused, and how the roll goes on after it.
import server/scenarios { close }
import /src/helpers/sample_rolls { grades, last_tickets, open_roll, two_tickets }
import /src/helpers/scene { Break, interrupt, send, with_server }

with scenarios

const second_cut_again = "resumed 2 1000\ncut 600\nticket 2 300 600 A 5\nok\n"

test "a table that resumes hears what it missed, and goes on" {
  how = each(Break.all)
  with_server(is_saving: true, () => {
    open_roll("a")
    interrupt(how)
    expect send("a", "resume R1 1 1040\n") == second_cut_again
    expect send("a", "at 1200\n") == "cut 900\nticket 3 600 900 A 0\nok\n"
    expect send("a", "end 1200\n") == "ticket 4 900 1200 A 0\ntotal 1200 0\nok\n"
  })
}

test "after a crash, tickets come as they now stand, and can still be corrected" {
  (tickets, missed) = each((2, "regrade 2 300 600 B 10\n"), (1, "cut 600\nticket 2 300 600 B 10\n"))
  with_server(is_saving: true, () => {
    open_roll("a")
    _ = send("a", "extend 1 301\n")
    interrupt(:crash)
    expect send("a", "resume R1 {tickets} 1000\n") == "resumed 2 1000\n{missed}ok\n"
    expect send("a", "flaw 10 5 4\n") == "regrade 1 0 300 B 9\nok\n"
    expect send("a", "extend 3 301\n") == "regrade 2 300 600 B 14\nok\n"
  })
}

test "a rescore is kept, however the connection ends" {
  how = each(Break.all)
  opening = "grade A 300 600 8\ngrade B 300 600 20\nroll 500 50 200 R1\nat 200\n"
  with_server(is_saving: true, () => {
    expect send("a", "{opening}flaw 350 10 99\nat 400\nrescore 1 4\n") == "ok\n".repeat(7)
    interrupt(how)
    expect send("a", "resume R1 0 400\n") == "resumed 1 400\nok\n"
    expect send("a", "at 600\nat 800\nat 1000\n") == "ok\nok\ncut 600\nticket 1 0 600 A 4\nok\n"
    expect send("a", "end 1200\n") == "ticket 2 600 1200 A 0\ntotal 1200 0\nok\n"
    expect send("a", "rescore 1 0\n") == "refused no_roll\n"
  })
}

test "a table that missed a rescore's regrade hears it when it resumes" {
  with_server(is_saving: true, () => {
    open_roll("a")
    _ = send("a", "rescore 1 99\n")
    interrupt(:crash)
    expect send("a", "resume R1 2 1000\n") == "resumed 2 1000\nregrade 1 0 300 waste 99\nok\n"
    expect send("a", "rescore 1 99\nrescore 1 9\n") == "ok\nregrade 1 0 300 B 9\nok\n"
  })
}

test "a resume that doesn't fit the roll is refused, and so is a report far behind it" {
  with_server(is_saving: true, () => {
    open_roll("a")
    close("a")
    expect send("a", "resume R2 0 0\n") == "refused unknown_roll\n"
    expect send("a", "resume R1 3 1000\nresume R1 3 0\n") == "refused no_ticket\n".repeat(2)
    expect send("a", "resume R1 2 999\nresume R1 0 999\n") == "refused moved_back\n".repeat(2)
    expect send("a", "resume R1 1 1101\n") == "refused too_late\n"
    expect send("a", "resume R1 1 1100\n") == second_cut_again
    expect send("a", "at 1049\nend 1049\n") == "refused moved_back\n".repeat(2)
    expect send("a", "at 1050\n") == "ok\n"
    expect send("a", "resume R1 2 1100\nresume R2 0 0\n") == "refused roll_running\n".repeat(2)

    // The next roll starts from 0.
    expect send("a", "end 1100\n{grades}roll 500 50 200\nat 0\n").ends_with("ok\n".repeat(5))
  })
}

test "a roll that has ended is sent again, but doesn't run" {
  with_server(is_saving: true, () => {
    open_roll("a")
    _ = send("a", "end 1200\n")
    interrupt(:shutdown)
    expect send("a", "resume R1 2 1230\n") == "resumed 2 1200\ncut 900\n{last_tickets}ok\n"
    expect send("a", "at 1300\n") == "refused no_roll\n"
    expect send("a", "tickets R1\n") == "{two_tickets}{last_tickets}ok\n"

    // The last ticket has no cut, so it's never too late.
    expect send("a", "resume R1 2 1401\n") == "refused too_late\n"
    expect send("a", "resume R1 3 9000\n")
      == "resumed 2 1200\nticket 4 900 1200 A 0\ntotal 1200 0\nok\n"
    expect send("a", "resume R1 4 9000\n") == "resumed 2 1200\ntotal 1200 0\nok\n"
  })
}

// Reports every 2 m past two holes, and returns the answers without their `ok`s.
fn report_past_holes(from: Int, to: Int) -> Text {
  var lines = ""
  for seen in from..to by 200 {
    if seen is 5000 | 10_000 { lines += "flaw {seen} 10 99\n" }
    lines += "at {seen + 200}\n"
  }

  send("a", lines).replace("ok\n", "")
}

test "a roll that's resumed straight after waste doesn't bet" {
  with_server(is_saving: true, () => {
    _ = send("a", "grade L 6000 6000 8 100\ngrade S 3000 3000 8 75\nroll 500 50 200 R2\n")
    expect report_past_holes(0, 5400) == "cut 5010\nticket 1 0 5010 waste 99\n"
    interrupt(:crash)
    expect send("a", "resume R2 1 5400\n") == "resumed 1 5400\nok\n"
    expect report_past_holes(5400, 15_000) + send("a", "end 15000\n")
      == "cut 8010\nticket 2 5010 8010 S 0\ncut 10010\nticket 3 8010 10010 waste 99\n"
        + "cut 13010\nticket 4 10010 13010 S 0\nticket 5 13010 15000 waste 0\ntotal 6000 9000\nok\n"
  })
}

test "only the latest resume says where the cloth stands" {
  with_server(is_saving: true, () => {
    expect send("a", "grade A 300 600 8\nroll 500 50 200 U3\nat 200\n") == "ok\nok\nok\n"
    expect send("b", "resume U3 0 900\nat 400\n") == "resumed 0 200\nok\nrefused moved_back\n"
    expect send("c", "resume U3 0 400\nat 349\n") == "resumed 0 200\nok\nrefused moved_back\n"
    expect send("c", "at 350\n") == "ok\n"
  })
}
