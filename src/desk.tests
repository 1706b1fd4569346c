// These tests run the real main with a data folder, on a simulated disk, network and clock.
import tasks
import server/scenarios {
  checkpoint, close, kill, power_loss, read_file, run_command, send_sigterm, set_disk_fault, start,
  wait, write_bytes, write_file,
}
import ./main

with scenarios

fn with_server(scene: fn()) {
  scenarios.run(main.main, settings: ["--listen", "127.0.0.1:8090", "--data", "mill/rolls"], scene)
}

// Sends text on the named connection, which stays open, and returns what arrives within a second.
fn send(connection: Str, text: Str) -> Text {
  write_bytes(connection, text, 1s).bytes().utf8_lossy()
}

const grades = "grade A 300 300 8\ngrade B 300 300 20\n"
const two_tickets = "ticket 1 0 300 A 5\nticket 2 300 600 A 5\n"
const last_tickets = "ticket 3 600 900 A 0\nticket 4 900 1200 A 0\ntotal 1200 0\n"

// Starts the roll R1, and runs it until two pieces with a flaw each have been cut.
fn open_roll(connection: Str) {
  lines =
    "roll 500 50 200 R1\nflaw 100 50 5\nat 200\nflaw 350 10 5\nat 400\nat 600\nat 800\nat 1000\n"
  expect send(connection, grades + lines)
    == "ok\n".repeat(7) + "cut 300\nticket 1 0 300 A 5\nok\nok\ncut 600\nticket 2 300 600 A 5\nok\n"
}

type Break = hang_up | bad_line | silence | shutdown | crash | power_cut

// Ends the connection "a". The next line that's sent on it opens a new one.
fn interrupt(how: Break) {
  match how {
    :hang_up => {}
    :bad_line => expect send("a", "nonsense\n") == "bye bad_line\n"
    :silence => wait(61m)
    :shutdown => send_sigterm()
    :crash => kill()
    :power_cut => power_loss()
  }

  if how is :shutdown | :crash | :power_cut { start([]) }
  close("a")
}

test "a named roll outlives its connection, however that ends" {
  how = each(Break.all)
  with_server(() => {
    open_roll("a")
    _ = send("a", "extend 1 301\nflaw 10 5 4\n")
    interrupt(how)
    expect send("a", "tickets R1\n") == "ticket 1 0 300 B 9\nticket 2 300 600 B 10\nok\n"
  })
}

test "a roll's tickets can be listed while it runs, and have a total once it has ended" {
  with_server(() => {
    open_roll("a")
    expect send("a", "tickets R1\n") == "{two_tickets}ok\n"
    expect send("b", "tickets R1\ntickets R2\n") == "{two_tickets}ok\nrefused unknown_roll\n"
    expect send("a", "end 1200\n") == "cut 900\n{last_tickets}ok\n"

    // The connection's next roll has no name, and is no part of the last.
    expect send("a", "{grades}roll 500 50 200\nend 300\n").ends_with("total 300 0\nok\n")
    expect send("b", "tickets R1\n") == "{two_tickets}{last_tickets}ok\n"
  })
}

test "a name that's taken is refused after the other refusals, and the grades stay" {
  with_server(() => {
    open_roll("a")
    expect send("a", "roll 500 50 200 R1\n") == "refused roll_running\n"
    expect send("b", "roll 500 50 200 R1\n") == "refused no_grades\n"
    expect send("b", "{grades}roll 500 50 200 R1\nat 1\n")
      == "ok\nok\nrefused name_taken\nrefused no_roll\n"
    expect send("b", "roll 500 50 200 R2\nend 0\ntickets R2\n")
      == "ok\n" + "total 0 0\nok\n".repeat(2)
  })
}

test "of tables that ask for one name at once, just one gets it" {
  with_server(() => {
    set_disk_fault(:slow(10ms))
    answers = simulate(only: [], () => tasks.map_index(3, i => {
      _ = send("table-{i}", grades)
      send("table-{i}", "roll 500 50 200 R1\n")
    }))

    expect answers.sorted() == ["ok\n", "refused name_taken\n", "refused name_taken\n"]
  })
}

test "names that look alike, or like paths, are different rolls in the folder" {
  names: List<Text> = ["R1", "r1", "../R1", "..", "/", ".probe", "é".repeat(16)]
  with_server(() => {
    for i, name in names {
      _ = send("a", "{grades}roll 500 50 200 {name}\nend {i + 1}\n")
    }

    interrupt(:crash)
    for i, name in names {
      expect send("a", "tickets {name}\n") == "ticket 1 0 {i + 1} waste 0\ntotal 0 {i + 1}\nok\n"
    }

    expect read_file("mill/R1") is none
    expect send("a", "{grades}roll 500 50 200 {"R".repeat(33)}\n") == "ok\nok\nbye bad_line\n"
  })
}

test "without a data folder, the lines for named rolls are refused before all else" {
  line = each("roll 500 50 200 R1", "tickets R1")
  scenarios.run(main.main, settings: ["--listen", "127.0.0.1:8090"], () => {
    expect send("a", "{line}\n") == "refused not_saving\n"
    expect send("a", "{grades}roll 500 50 200\n{line}\n") == "ok\nok\nok\nrefused not_saving\n"
  })
}

test "a folder that's unusable, or that another server has, stops the server" {
  folder = each("mill/rolls", "a-file", "a-file/rolls")
  with_server(() => {
    write_file("a-file", "")
    expect run_command("--listen 127.0.0.1:8091 --data {folder}").exit_code == 1
    open_roll("a")
  })
}

test "a line that can't be saved gets no cut, and a roll without a name goes on" {
  with_server(() => {
    open_roll("a")
    set_disk_fault(:full)
    reply = write_bytes("a", "at 1200\nat 1400\n", 1s)
    expect reply.bytes() == "bye not_saved\n" and reply.is_closed()
    expect send("b", "{grades}roll 500 50 200 R2\n") == "ok\nok\nbye not_saved\n"
    expect send("c", "{grades}roll 500 50 200\nend 300\n").ends_with("total 300 0\nok\n")

    interrupt(:crash)
    expect send("a", "tickets R1\ntickets R2\n") == "{two_tickets}ok\nrefused unknown_roll\n"
  })
}

test "a damaged roll isn't taken for an unknown one" {
  with_server(() => {
    open_roll("a")
    write_file("mill/rolls/5231.roll", "not a roll")
    since = checkpoint()
    expect send("b", "tickets R1\n") == "bye not_saved\n"
    expect since.was_logged("5231.roll")
    expect send("c", "{grades}roll 500 50 200 R1\n") == "ok\nok\nrefused name_taken\n"
  })
}
