// These tests run the real main on a simulated network and clock.
import server/scenarios { checkpoint, send_sigterm, write_bytes }

fn with_server(scenario: fn()) {
  scenarios.run(main, settings: ["--listen", "127.0.0.1:8090"], scenario)
}

// Sends text on the named connection, which stays open, and returns what arrives within a second.
fn send(connection: Str, text: Str) -> Text {
  write_bytes(connection, text, 1s).bytes().utf8_lossy()
}

test "each table may give sixteen grades" with scenarios {
  with_server(() => {
    expect send("a", "grade A 300 600 4\r\n".repeat(16)) == "ok\n".repeat(16)
    expect send("a", "grade B 100 600 10\n") == "refused too_many_grades\n"
    expect send("b", "grade B 100 600 10\n") == "ok\n"
  })
}

test "a bad line closes the connection" with scenarios {
  line = each("grade A 600 300 4", "grade A 300 600 4{" ".repeat(300)}")
  with_server(() => {
    reply = write_bytes("a", "{line}\ngrade A 300 600 4\n", 1s)
    expect reply.bytes() == "bye bad_line\n"
    expect reply.is_closed()
  })
}

test "a shutdown tells an idle table, and doesn't wait for it" with scenarios {
  with_server(() => {
    expect send("a", "grade A 300 600 4\n") == "ok\n"
    since = checkpoint()
    send_sigterm()
    expect send("a", "") == "bye shutting_down\n"
    expect since.exit_codes() == [0]
  })
}
