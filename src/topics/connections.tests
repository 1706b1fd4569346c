// A connection's lines, timeouts and end, and tables that run side by side.
import tasks
import server/listener
import server/scenarios { checkpoint, send_sigterm, wait, write_bytes }
import /src/helpers/sample_rolls { setup }
import /src/helpers/scene { send, with_server }
import /src/talk

with scenarios

test "tables that run at once each get their own roll's answers" {
  with_server(() => {
    answers = simulate(only: [], () => tasks.map_index(3, i => {
      table = "table-{i}"
      _ = send(table, setup)
      _ = send(table, "flaw {4000 + i} 10 99\n")
      send(table, "at 4300\n")
    }))

    for i, answer in answers {
      expect answer
        == "cut {4000 + i}\nticket 1 0 {4000 + i} A 0\n"
          + "cut {4010 + i}\nticket 2 {4000 + i} {4010 + i} waste 99\nok\n"
    }
  })
}

test "a table's roll is untouched by another's grades, flaws and bad lines" {
  with_server(() => {
    _ = send("a", "{setup}at 6100\n")
    _ = send("b", "grade Z 50 50 0\nroll 90 9 9\nflaw 0 9000 99\nat 9000\n")
    expect send("b", "nonsense\n") == "bye bad_line\n"
    expect send("a", "at 6300\n") == "cut 6000\nticket 1 0 6000 A 0\nok\n"
  })
}

fn serve_one_table() -> u8 {
  _ = listener.serve(
    "127.0.0.1",
    8090,
    listener.Options { ..talk.options, max_connections: 1 },
    _ => {},
    connection => talk.handle_connection(edit connection, none),
    talk.send_goodbye,
  )
  0
}

test "a full server turns a newcomer away, and not a table whose roll is standing still" {
  scenarios.run(serve_one_table, () => {
    _ = send("a", setup)
    wait(5m)
    expect write_bytes("b", setup, 1m).bytes() == "bye full\n"
    expect send("a", "at 6300\n") == "cut 6000\nticket 1 0 6000 A 0\nok\n"
  })
}

test "a bad line closes the connection" {
  line = each("grade A 600 300 4", "grade A 300 600 4{" ".repeat(300)}", "", "cut 100")
  with_server(() => {
    reply = write_bytes("a", "{line}\ngrade A 300 600 4\n", 1s)
    expect reply.bytes() == "bye bad_line\n"
    expect reply.is_closed()
  })
}

test "a line may have 256 bytes, and no more" {
  ending = each("\n", "\r\n")
  with_server(() => {
    expect send("a", "{"grade A 300 600 4".pad_end(256)}{ending}") == "ok\n"
    expect send("a", "{"grade A 300 600 4".pad_end(257)}{ending}") == "bye bad_line\n"
  })
}

test "a line may arrive in parts, but not with a minute between them" {
  with_server(() => {
    _ = send("a", "{setup}at 63")
    wait(55s)
    expect send("a", "00\nat 64") == "cut 6000\nticket 1 0 6000 A 0\nok\n"
    wait(61s)
    expect send("a", "") == "bye idle\n"
  })
}

test "a roll survives a pause, but not an hour of silence" {
  with_server(() => {
    _ = send("a", setup)
    wait(59m)
    expect send("a", "at 0\n") == "ok\n"
    wait(59m)
    expect send("a", "at 0\n") == "ok\n"
    wait(61m)
    expect send("a", "") == "bye idle\n"
  })
}

test "a shutdown tells an idle table, and doesn't wait for it" {
  with_server(() => {
    expect send("a", "grade A 300 600 4\n") == "ok\n"
    since = checkpoint()
    send_sigterm()
    expect send("a", "") == "bye shutting_down\n"
    expect since.exit_codes() == [0]
  })
}
