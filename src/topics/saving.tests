// The data folder, and what outlasts a crash, a power cut or a failing disk.
import tasks
import server/scenarios {
  checkpoint, close, power_loss, run_command, set_disk_fault, start, wait, write_bytes, write_file,
}
import /src/helpers/resuming_table { ResumingTable, listed, small_setup }
import /src/helpers/sample_rolls { grades, open_roll, two_tickets }
import /src/helpers/scene { Break, interrupt, send, whole_lines, with_server }

with scenarios

test "a named roll outlives its connection, however that ends" {
  how = each(Break.all)
  with_server(is_saving: true, () => {
    open_roll("a")
    _ = send("a", "extend 1 301\nflaw 10 5 4\n")
    interrupt(how)
    expect send("a", "tickets R1\n") == "ticket 1 0 300 B 9\nticket 2 300 600 B 10\nok\n"
  })
}

test "a roll can be forgotten for good once its connection has ended" {
  how = each(Break.all)
  with_server(is_saving: true, () => {
    open_roll("a")
    interrupt(how)
    expect send("a", "forget R1\n") == "ok\n"
    interrupt(:power_cut)
    expect send("a", "resume R1 0 1000\n") == "refused unknown_roll\n"
  })
}

test "a folder that's unusable, or that another server has, stops the server" {
  folder = each("mill/rolls", "a-file", "a-file/rolls")
  with_server(is_saving: true, () => {
    write_file("a-file", "")
    expect run_command("--listen 127.0.0.1:8091 --data {folder}").exit_code == 1
    open_roll("a")
  })
}

test "a line that can't be saved gets no cut, and a roll without a name goes on" {
  with_server(is_saving: true, () => {
    open_roll("a")
    set_disk_fault(:full)
    reply = write_bytes("a", "at 1200\nat 1400\n", 1s)
    expect reply.bytes() == "bye not_saved\n" and reply.is_closed()
    expect send("b", "{grades}roll 500 50 200 R2\n") == "ok\nok\nbye not_saved\n"
    expect send("c", "{grades}roll 500 50 200\nend 300\n").ends_with("total 300 0\nok\n")

    interrupt(:crash)
    expect send("a", "tickets R1\ntickets R2\n") == "{two_tickets}ok\nrefused unknown_roll\n"
  })
}

test "a damaged roll isn't taken for an unknown one" {
  with_server(is_saving: true, () => {
    open_roll("a")
    write_file("mill/rolls/5231.roll", "not a roll")
    since = checkpoint()
    expect send("b", "tickets R1\n") == "bye not_saved\n"
    expect send("d", "resume R1 0 1000\n") == "bye not_saved\n"
    expect since.was_logged("5231.roll")
    expect send("c", "{grades}roll 500 50 200 R1\n") == "ok\nok\nrefused name_taken\n"
    close("a")
    expect send("c", "forget R1\nroll 500 50 200 R1\n") == "ok\nok\n"
  })
}

test "a ticket that the office has seen outlasts a power cut, even if its line was never answered" {
  with_server(is_saving: true, () => {
    _ = ResumingTable.start("R1", [])
    seen = simulate(
      () => tasks.all(
        () => send("R1", "end 100\n"),
        () => {
          wait(2s)
          listed("office")
        },
      )
    ).1

    power_loss()
    start([])
    expect listed("later").first_items(seen.size) == seen
  })
}

test "whatever fails, a roll that was started stays, and one that was forgotten is gone" {
  with_server(is_saving: true, () => {
    _ = send("a", "{small_setup} old\nend 100\n")
    (started, forgotten) = simulate(() => {
      (
        whole_lines(send("b", "{small_setup} new\n")),
        whole_lines(send("c", "forget old\n")) + whole_lines(send("d", "forget old\n")),
      )
    })

    power_loss()
    start([])
    if started.count(line => line == "ok") == 3 {
      expect send("e", "resume new 0 0\n") == "resumed 0 0\nok\n"
    }

    if forgotten.has("ok") or forgotten.has("refused unknown_roll") {
      expect send("f", "tickets old\n") == "refused unknown_roll\n"
    }
  })
}
