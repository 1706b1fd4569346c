// Starts, stops and asks the built server, for the scripts here and in slow/.
import exec
import net
import settings
import unix

pub fn free_port() -> net.Port { settings.port("PORT") else panic("PORT isn't set") }

pub fn with_server<E>(port: net.Port, options: [Text], checks: fn() fails E) {
  server = start_server(port, options)
  checks()

  // On Windows, :term is a kill.
  stopped = exec.stop(server, :term, 10s)
  if stopped is not :exited(0) and Process.system() is not :windows {
    panic("the server didn't stop cleanly")
  }
}

// Returns once the server is listening.
pub fn start_server(port: net.Port, options: [Text]) -> exec.Child {
  server = start_process(port, options)
  if Exec.stream(server, :output)?.next() is none { panic("the server didn't start") }
  server
}

pub fn start_process(port: net.Port, options: [Text]) -> exec.Child {
  program = Env.get("PROGRAM") else panic("PROGRAM isn't set")
  command = exec.any_program(program, ["--listen", "127.0.0.1:{port}"] + options)
  :started(server) = exec.start(command, exec.Start { output: :pipe, error: :inherit })
    else panic("the server didn't start")
  server
}

pub fn connect(port: net.Port) -> net.Conn { net.connect("127.0.0.1", port) }

pub fn start_roll(port: net.Port, lines: [Text]) -> net.Conn {
  table = connect(port)
  if ask(table, lines) != "ok\n".repeat(lines.size) { panic("the roll didn't start") }
  table
}

// Sends lines in batches that fit the sockets' buffers, and returns all of the answers.
pub fn ask(table: net.Conn, lines: [Text]) -> Text {
  var answers = ""
  for batch in lines.chunks(500) {
    send(table, batch)
    answers += receive(table, batch.size)
  }

  answers
}

pub fn send(table: net.Conn, lines: [Text]) { table.add("{lines.join("\n")}\n".bytes) }

// Returns whole lines, with at least that many answers.
pub fn receive(table: net.Conn, answers: Int) -> Text {
  var text = "", answered = 0
  while answered < answers {
    start = text.size
    while text.size == start or not text.ends_with("\n") {
      text += (table.next()
        else panic("the server hung up after: {text.last_bytes(80)}")).utf8_lossy()
    }

    lines = text[start..]
    answered += lines.count("ok\n") + lines.count("bye ") + lines.count("refused ")
  }

  text
}
