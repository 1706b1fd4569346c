// Handles one table's connection: it reads each line, runs it, and sends the answer.
import net
import tasks
import server/listener
import ./protocol { format_answer, format_refusal, max_line_size, parse_command }
import ./session { Session }

pub const options: listener.Options = listener.Options {
  shutdown_timeout: 4s,
  idle_timeout: 1h,  // A line may stand still for a while, and closing would lose its roll.
  read_timeout: 60s,
  files_per_connection: 0,
  memory_per_connection: 8 << 20,
  limits: tasks.Limits { cpu: :per_slice(10s), memory: 32 << 20 },
}

pub fn handle_connection(edit connection: listener.Connection) {
  var session = Session()
  loop {
    connection.mark_idle()  // A shutdown doesn't wait for a connection that is between requests.

    // Other tables' cloth keeps moving while this one works through a backlog of lines.
    if not tasks.yield_now() { fail listener.EndReason.draining }
    line = connection.read_line(max_line_size)

    // A bad line closes the connection. It may have been a flaw, and grades given without it would
    // be wrong.
    command = parse_command(line) else return connection.send("bye bad_line\n")
    reply = format_answer(session.run(command)) catch refusal {
      if refusal.ends_connection { return connection.send(format_refusal(refusal)) }
      format_refusal(refusal)
    }

    connection.send(reply)
    connection.flush()  // A cut mustn't wait for the answers to later lines.
  }
}

// The listener calls this whenever a connection ends, unless handle_connection returned normally.
pub fn send_goodbye(socket: net.Conn, reason: listener.EndReason) {
  why = match reason {
    :full => "full"
    :idle => "idle"
    :draining => "shutting_down"
    :too_long => "bad_line"
    :stopped(_) | :closed | :aborted => return
  }

  _ = Net.write(socket, "bye {why}\n")
}
