// Handles one table's connection: it reads each line, runs it, and sends the answer.
import net
import tasks
import server/listener { Connection }
import ./desk { Desk }
import ./lines { answer_lines, refusal_line, spells }
import ./protocol { Request, format_answer, format_refusal, max_line_size, parse_request }
import ./shelf { Shelf }

pub const options: listener.Options = listener.Options {
  shutdown_timeout: 4s,
  idle_timeout: 1h,  // A line may stand still for a while, and closing would lose its roll.
  read_timeout: 60s,
  files_per_connection: 0,

  // This isn't a limit, but what the listener plans for when it works out how many tables fit. It
  // covers 5 km of the shortest pieces with the most flaws. Only thin strips make a roll need more.
  memory_per_connection: 8 << 20,

  // Any roll may have a ticket for every centimeter, and one answer may hold them all.
  limits: tasks.Limits { cpu: :per_slice(10s), memory: 256 << 20 },
}

// A save opens the folder, the old file and the new one.
pub const saving_options = listener.Options { ..options, files_per_connection: 3 }

// What's sent for one line, and whether the connection closes after it.
data Reply { text: Text, is_last: Bool }

fn reply_to(edit desk: Desk, line: [u8]) -> Reply {
  // A line is run once, as the request that it spells.
  claim before Desk.run(_, request) { spells(line, request) and not Desk.run called }
  claim Desk.run called or every request: Request { not spells(line, request) }

  claim every Desk.run returned answer {
    result.text == answer_lines(answer) and not result.is_last
  }

  claim every Desk.run failed refusal {
    result.text == refusal_line(refusal)
      and result.is_last == (refusal is :too_many_flaws | :not_saved)
  }

  // A bad line closes the connection. It may have been a flaw, and grades given without it would be
  // wrong.
  claim if not Desk.run called { result.text == "bye bad_line\n" and result.is_last }

  request = parse_request(line) else return Reply { text: "bye bad_line\n", is_last: true }
  answer = desk.run(request) catch refusal {
    return Reply { text: format_refusal(refusal), is_last: refusal.ends_connection }
  }

  Reply { text: format_answer(answer), is_last: false }
}

// `send` alone holds bytes back while more lines are waiting, and a cut mustn't wait for the
// answers to those.
fn send_now(edit connection: Connection, text: Str) {
  claim never uses network.io except [Connection.send, Connection.flush]
  claim before Connection.send(_, bytes) { bytes == text.bytes }
  claim if succeeds { Connection.send.calls.size == 1 }
  claim if succeeds {
    after Connection.send returned _ { Connection.flush returned _ }
  }

  connection.send(text)
  connection.flush()
}

pub fn handle_connection(edit connection: Connection, shelf: read Shelf?) {
  // Each line gets its own reply.
  claim before reply_to(_, line) {
    Connection.read_line.calls.size == reply_to.calls.size + 1
      and last Connection.read_line returned latest
      and line == latest
  }

  claim before send_now(_, text) {
    reply_to.calls.size == send_now.calls.size + 1
      and last reply_to returned reply
      and text == reply.text
  }

  // Nothing else reaches the socket, so no line is skipped and none is slipped in.
  claim never uses network.io except [send_now, Connection.read_line]
  claim never uses Connection.send except [send_now]

  // No line is read until the reply to the one before has gone out, or after a goodbye.
  claim before Connection.read_line(_, _) {
    send_now.calls.size == Connection.read_line.calls.size
      and send_now never failed
      and every reply_to returned reply { not reply.is_last }
  }

  // It only hangs up once it has sent a goodbye.
  claim if succeeds {
    send_now.calls.size == Connection.read_line.calls.size
      and last reply_to returned reply
      and reply.is_last
  }

  var desk = Desk(shelf)
  loop {
    connection.mark_idle()  // A shutdown doesn't wait for a connection that is between requests.

    // Other tables' cloth keeps moving while this one works through a backlog of lines.
    if not tasks.yield_now() { fail listener.EndReason.draining }
    reply = reply_to(edit desk, connection.read_line(max_line_size))
    send_now(edit connection, reply.text)
    if reply.is_last { return }
  }
}

// The listener calls this whenever a connection ends, unless handle_connection returned normally.
pub fn send_goodbye(socket: net.Conn, reason: listener.EndReason) {
  why = match reason {
    :full => "full"
    :idle => "idle"
    :draining => "shutting_down"
    :too_long => "bad_line"
    :stopped(_) | :closed | :aborted => return
  }

  _ = Net.write(socket, "bye {why}\n")
}
