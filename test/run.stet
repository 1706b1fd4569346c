// Runs the built server on real sockets, at the largest sizes that it allows.
import net
import ./server { ask, free_port, receive, send, start_roll, with_server }

fn main() {
  port = free_port()
  with_server(port, [], () => {
    check_largest_roll(port)
    check_largest_extension(port)
    check_largest_rescore(port)
    check_largest_numbers(port)
    check_flaw_quota(port)
    check_backlog_holds_nobody_up(port)
    check_cut_waits_for_no_later_line(port)
    check_many_tables(port)
  })
}

// The longest roll, with the widest gap, the most grades and flaws, and the shortest pieces.
fn check_largest_roll(port: net.Port) {
  table = start_largest_roll(port)
  _ = ask(table, List.filled_by(19_999, i => "flaw {i * 25} 1 {if i % 4 == 0 { 99 } else { 1 }}"))
  _ = ask(table, List.filled_by(4999, i => "at {(i + 1) * 100}"))

  // Each meter loses its bad centimeter, and the rest of it is a piece.
  regrades = ask(table, ["flaw 0 500000 0"]).count("regrade ")
  if regrades < 9900 { panic("only {regrades} tickets were corrected") }
  closing = ask(table, ["end 500000"])
  if not closing.ends_with("total 495000 5000\nok\n") { panic("wrong totals: {closing}") }
}

// The last flaw that a roll may have is extended, late, over nearly all of the most pieces.
fn check_largest_extension(port: net.Port) {
  table = start_roll(port, ["grade A 50 50 0", "grade B 50 50 1", "roll 5000 1 4999"])
  _ = ask(table, List.filled(19_999, "flaw 0 1 0") + ["flaw 0 1 1"])
  _ = ask(table, List.filled_by(100, i => "at {(i + 1) * 4999}"))

  // The first centimeter was scrapped, and pieces have been cut from there to 499,851.
  regrades = ask(table, ["extend 20000 500000"]).count(" B 1\n")
  if regrades != 9997 { panic("{regrades} tickets were corrected") }
  closing = ask(table, ["end 500000"])
  if not closing.ends_with("total 499950 50\nok\n") { panic("wrong totals: {closing}") }
}

// The last flaw that a roll may have lies over nearly all of the most pieces, and is rescored late.
fn check_largest_rescore(port: net.Port) {
  table = start_roll(port, ["grade A 50 50 1", "roll 5000 1 4999"])
  _ = ask(table, List.filled(20_000, "flaw 0 500000 0"))
  _ = ask(table, List.filled_by(100, i => "at {(i + 1) * 4999}"))

  scrapped = ask(table, ["rescore 20000 1000000"]).count(" waste 1000000\n")
  restored = ask(table, ["rescore 20000 1"]).count(" A 1\n")
  if (scrapped, restored) != (9997, 9997) {
    panic("{scrapped} tickets were scrapped, and {restored} restored")
  }

  closing = ask(table, ["end 500000"])
  if not closing.ends_with("total 500000 0\nok\n") { panic("wrong totals: {closing}") }
}

// The planner's sums aren't proved to fit, so this makes them as large as a table can.
fn check_largest_numbers(port: net.Port) {
  table = start_roll(port, [
    "grade A 50 500000 1000000 1000000",
    "grade B 500000 500000 1000000 1",
    "roll 5000 1 4999",
  ])
  _ = ask(table, List.filled(20_000, "flaw 0 499900 1000000"))
  if ask(table, ["at 499999", "end 500000"])
      != "cut 499900\nticket 1 0 499900 waste 20000000000\nok\n"
        + "ticket 2 499900 500000 A 0\ntotal 100 499900\nok\n" {
    panic("the largest numbers went wrong")
  }
}

fn check_flaw_quota(port: net.Port) {
  table = start_largest_roll(port)
  if ask(table, List.filled(20_000, "flaw 0 1 1")).count("ok\n") != 20_000 {
    panic("a flaw was refused")
  }

  if ask(table, ["flaw 0 1 1"]) != "bye too_many_flaws\n" { panic("a flaw was dropped") }
  if table.next() is not none { panic("the roll went on without a flaw") }
}

fn check_backlog_holds_nobody_up(port: net.Port) {
  busy = start_largest_roll(port)
  quiet = start_usual_roll(port)
  send(busy, List.filled_by(1000, i => "at {5000 + i}"))

  // This compares two times, so that it holds on a slow machine too.
  start = Clock.monotonic()
  for _ in 0..10 { _ = ask(quiet, ["at 1"]) }
  quiet_time = Clock.monotonic() - start
  _ = receive(busy, 1000)
  busy_time = Clock.monotonic() - start
  if quiet_time * 2 > busy_time {
    panic("a table waited {quiet_time} of a backlog's {busy_time}")
  }
}

// A simulation can't show this, since work takes no time there.
fn check_cut_waits_for_no_later_line(port: net.Port) {
  table = start_largest_roll(port)

  // The first of these orders a cut. They fit in one read, and their answers in one write.
  start = Clock.monotonic()
  send(table, List.filled(400, "at 5000"))
  first = receive(table, 1)
  cut_time = Clock.monotonic() - start
  answered = first.count("ok\n")
  if not first.starts_with("cut ") { panic("no cut was ordered: {first}") }
  if answered > 200 { panic("a cut waited {cut_time}, for {answered} answers") }
  _ = receive(table, 400 - answered)
}

fn check_many_tables(port: net.Port) {
  tables = List.filled_by(30, _ => start_usual_roll(port))
  for i, table in tables { send(table, ["end {3000 + i}"]) }
  for i, table in tables {
    expected = "ticket 1 0 {3000 + i} A 0\ntotal {3000 + i} 0\nok\n"
    if receive(table, 1) != expected { panic("table {i} got the wrong ticket") }
  }
}

fn start_usual_roll(port: net.Port) -> net.Conn {
  start_roll(port, ["grade A 3000 6000 8", "roll 500 50 25"])
}

fn start_largest_roll(port: net.Port) -> net.Conn {
  grades = List.filled_by(16, i => "grade {"{i}".pad_start(32, 'G')} 50 {99 + i} {3 + i}")
  start_roll(port, grades + ["roll 5000 50 100"])
}
