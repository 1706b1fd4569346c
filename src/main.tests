// These tests run the real main on a simulated network and clock.
import tasks
import server/scenarios { checkpoint, close, kill, send_sigterm, start, wait, write_bytes }
import ./helpers/sample_rolls { setup }
import ./helpers/scene { send, with_server }

test "a roll's flaws are kept, passed on to the next piece and cut out" with scenarios {
  with_server(() => {
    expect send("a", setup) == "ok\nok\nok\n"
    expect send("a", "flaw 1200 10 4\nflaw 2500 5 4\nflaw 4100 20 2\nat 4200\n") == "ok\n".repeat(4)
    expect send("a", "at 4400\n") == "cut 4100\nticket 1 0 4100 A 8\nok\n"
    expect send("a", "flaw 7500 30 99\nat 7800\n")
      == "ok\ncut 7500\nticket 2 4100 7500 A 2\ncut 7530\nticket 3 7500 7530 waste 99\nok\n"
    expect send("a", "end 9500\n") == "ticket 4 7530 9500 B 0\ntotal 9470 30\nok\n"
  })
}

test "a command that's out of turn is refused, and the roll goes on" with scenarios {
  with_server(() => {
    expect send("a", "at 1\nflaw 1 1 1\nend 1\n") == "refused no_roll\n".repeat(3)
    expect send("a", "roll 500 50 200\n") == "refused no_grades\n"
    expect send("a", "{setup}at 4000\nat 4000\n") == "ok\n".repeat(5)
    expect send("a", setup) == "refused roll_running\n".repeat(3)
    expect send("a", "at 3999\nend 3999\n") == "refused moved_back\n".repeat(2)
    expect send("a", "end 4000\n") == "ticket 1 0 4000 A 0\ntotal 4000 0\nok\n"
    expect send("a", "flaw 1 1 1\n") == "refused no_roll\n"
  })
}

test "the next roll starts afresh, with grades of its own" with scenarios {
  with_server(() => {
    _ = send("a", "{setup}flaw 10 1 5\nend 4000\n")
    expect send("a", "roll 500 50 200\n") == "refused no_grades\n"
    expect send("a", "grade C 100 100 0\ngrade C 250 250 0\nroll 500 50 200\nend 360\n")
      == "ok\nok\nok\ncut 250\nticket 1 0 250 C 0\ncut 350\nticket 2 250 350 C 0\n"
        + "ticket 3 350 360 waste 0\ntotal 350 10\nok\n"
  })
}

test "tables that run at once each get their own roll's answers" with scenarios {
  with_server(() => {
    answers = simulate(only: [], () => tasks.map_index(3, i => {
      table = "table-{i}"
      _ = send(table, setup)
      _ = send(table, "flaw {4000 + i} 10 99\n")
      send(table, "at 4300\n")
    }))

    for i, answer in answers {
      expect answer
        == "cut {4000 + i}\nticket 1 0 {4000 + i} A 0\n"
          + "cut {4010 + i}\nticket 2 {4000 + i} {4010 + i} waste 99\nok\n"
    }
  })
}

test "a table's roll is untouched by another's grades, flaws and bad lines" with scenarios {
  with_server(() => {
    _ = send("a", "{setup}at 6100\n")
    _ = send("b", "grade Z 50 50 0\nroll 90 9 9\nflaw 0 9000 99\nat 9000\n")
    expect send("b", "nonsense\n") == "bye bad_line\n"
    expect send("a", "at 6300\n") == "cut 6000\nticket 1 0 6000 A 0\nok\n"
  })
}

fn serve_one_table() -> u8 {
  _ = listener.serve(
    "127.0.0.1",
    8090,
    listener.Options { ..talk.options, max_connections: 1 },
    _ => {},
    connection => talk.handle_connection(edit connection, none),
    talk.send_goodbye,
  )
  0
}

test "a full server turns a newcomer away, and not a table whose roll is standing still"
    with scenarios {
  scenarios.run(serve_one_table, () => {
    _ = send("a", setup)
    wait(5m)
    expect write_bytes("b", setup, 1m).bytes() == "bye full\n"
    expect send("a", "at 6300\n") == "cut 6000\nticket 1 0 6000 A 0\nok\n"
  })
}

test "a bad line closes the connection" with scenarios {
  line = each("grade A 600 300 4", "grade A 300 600 4{" ".repeat(300)}", "", "cut 100")
  with_server(() => {
    reply = write_bytes("a", "{line}\ngrade A 300 600 4\n", 1s)
    expect reply.bytes() == "bye bad_line\n"
    expect reply.is_closed()
  })
}

test "a line may have 256 bytes, and no more" with scenarios {
  ending = each("\n", "\r\n")
  with_server(() => {
    expect send("a", "{"grade A 300 600 4".pad_end(256)}{ending}") == "ok\n"
    expect send("a", "{"grade A 300 600 4".pad_end(257)}{ending}") == "bye bad_line\n"
  })
}

test "a line may arrive in parts, but not with a minute between them" with scenarios {
  with_server(() => {
    _ = send("a", "{setup}at 63")
    wait(55s)
    expect send("a", "00\nat 64") == "cut 6000\nticket 1 0 6000 A 0\nok\n"
    wait(61s)
    expect send("a", "") == "bye idle\n"
  })
}

test "a roll survives a pause, but not an hour of silence" with scenarios {
  with_server(() => {
    _ = send("a", setup)
    wait(59m)
    expect send("a", "at 0\n") == "ok\n"
    wait(59m)
    expect send("a", "at 0\n") == "ok\n"
    wait(61m)
    expect send("a", "") == "bye idle\n"
  })
}

test "a shutdown tells an idle table, and doesn't wait for it" with scenarios {
  with_server(() => {
    expect send("a", "grade A 300 600 4\n") == "ok\n"
    since = checkpoint()
    send_sigterm()
    expect send("a", "") == "bye shutting_down\n"
    expect since.exit_codes() == [0]
  })
}
