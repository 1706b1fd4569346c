// Runs the built server on a real disk, with the largest and the most named rolls that it allows.
import codec
import exec
import io
import net
import /src/cloth { Flaw }
import /src/grades { Grade }
import /src/ledger { Ledger }
import /src/record { encode_roll }
import /src/roll { Machine, Roll }
import ./server { ask, connect, free_port, start_process, start_roll, start_server, with_server }

fn main() {
  port = free_port()
  other_port = net.Port.of(Int(port) + 1) else panic("no port is left")
  check_largest_roll(port)
  check_most_tickets(port)
  check_flaw_turned_away(port)
  check_most_rolls(port, other_port)
}

// 5 km with the most flaws but one, cut into the shortest pieces. It's put straight in the folder,
// since 25,000 saves take minutes on some disks.
fn check_largest_roll(port: net.Port) {
  flaws = List.filled_by(19_999, i => Flaw { from: i * 25, to: i * 25 + 1, severity: 1 })
  put_roll("largest", flaws, every_cm: 50, up_to: 495_000)

  first_server = start_server(port, ["--data", "largest"])
  table = connect(port)
  expect_ending(ask(table, ["resume R1 9900 495001"]), "resumed 19999 495001\nok\n")
  regrades = ask(table, ["flaw 0 500000 1"]).count("regrade ")
  if regrades != 9900 { panic("{regrades} tickets were corrected") }
  _ = ask(table, ["at 499900"])
  expect_ending(ask(table, ["end 500000"]), "total 500000 0\nok\n")
  _ = exec.stop(first_server, :kill, 10s)

  with_server(port, ["--data", "largest"], () => {
    office = connect(port)
    if ask(office, ["resume R1 9900 500000"]).count("regrade ") != 9900 {
      panic("a regrade was lost")
    }

    if ask(office, ["tickets R1"]).count("ticket ") != 10_000 { panic("a ticket was lost") }
    expect_ending(ask(office, ["forget R1"]), "ok\n")
    if io.list_names("largest") != [] { panic("the roll left a file behind") }
  })
}

// A table that extends a flaw late at every centimeter gets a ticket for each.
fn check_most_tickets(port: net.Port) {
  put_roll("strips", [Flaw { from: 0, to: 500_000, severity: 9 }], every_cm: 1, up_to: 499_999)
  with_server(port, ["--data", "strips"], () => {
    table = connect(port)
    _ = ask(table, ["resume R1 499999 500000"])
    _ = ask(table, ["flaw 0 500000 1"])
    if ask(table, ["rescore 1 0"]).count(" waste 1\n") != 499_999 { panic("a regrade wasn't sent") }
    expect_ending(ask(table, ["end 500000"]), "total 0 500000\nok\n")
    if ask(table, ["resume R1 500000 500000"]).count("regrade ") != 499_999 {
      panic("a regrade was lost")
    }

    if ask(table, ["tickets R1"]).count("ticket ") != 500_000 { panic("a ticket was lost") }
  })
}

// The roll can be resumed, and no ticket counts the flaw that was one too many.
fn check_flaw_turned_away(port: net.Port) {
  flaws = List.filled(20_000, Flaw { from: 60, to: 61, severity: 0 })
  put_roll("flawed", flaws, every_cm: 50, up_to: 50)
  with_server(port, ["--data", "flawed"], () => {
    first = connect(port)
    _ = ask(first, ["resume R1 1 51"])
    expect_ending(ask(first, ["flaw 0 100 99"]), "bye too_many_flaws\n")

    second = connect(port)
    expect_ending(ask(second, ["resume R1 1 51"]), "resumed 20000 51\nok\n")
    expect_ending(ask(second, ["rescore 20000 2"]), "ok\n")
    expect_ending(ask(second, ["end 100"]), "G 2\ntotal 100 0\nok\n")
  })
}

fn check_most_rolls(port: net.Port, other_port: net.Port) {
  io.make_folders("full")
  for i in 0..9999 {
    io.save("full/{codec.hex("old-{i}")}.roll", [], durable: false)
  }

  opening: List<Text> = ["grade A 3000 6000 8", "roll 500 50 200 R1"]
  with_server(port, ["--data", "full"], () => {
    table = start_roll(port, opening)
    with_server(other_port, ["--data", "empty"], () => {
      compare_reports(crowded_table: table, lone_table: start_roll(other_port, opening))
    })

    _ = ask(table, ["end 40000", "grade A 3000 6000 8"])
    expect_ending(ask(table, ["roll 500 50 200 R2"]), "refused too_many_rolls\n")
    if exec.wait_for_end(start_process(other_port, ["--data", "full"])) is not :exited(1) {
      panic("a second server had the folder")
    }
  })
}

// The two take turns, so that a slow or busy disk is the same for both.
fn compare_reports(crowded_table: net.Conn, lone_table: net.Conn) {
  var crowded_times = List<Duration>(), lone_times = List<Duration>()
  for report in 0..201 {
    crowded_times.push(time_report(crowded_table, report * 200))
    lone_times.push(time_report(lone_table, report * 200))
  }

  (crowded, alone) = (crowded_times.sorted()[100], lone_times.sorted()[100])
  if crowded > alone * 3 {
    panic("a report took {crowded} among 10,000 rolls, and {alone} alone")
  }
}

fn time_report(table: net.Conn, distance: Int) -> Duration {
  began = Clock.monotonic()
  _ = ask(table, ["at {distance}"])
  Clock.monotonic() - began
}

// Saves the roll R1, with cuts at even intervals.
fn put_roll(folder: Path, take flaws: List<Flaw>, every_cm: Int, up_to: Int) {
  grade = Grade { name: "G".repeat(32), shortest: 50, longest: 50, max_points: 3, price: 1 }
  var ledger = Ledger([grade], flaws)
  for to in every_cm..=up_to by every_cm {
    if to > ledger.ticketed_to { _ = ledger.issue(to) }
  }

  roll = Roll.restore(Machine { gap: 5000, lead: 50, step: 4900 }, ledger, up_to + 1, false)
    else panic("not a roll")
  io.make_folders(folder)
  io.save("{folder}/{codec.hex("R1")}.roll", encode_roll(roll))
}

fn expect_ending(answer: Str, ending: Str) {
  if not answer.ends_with(ending) { panic("expected {ending}, and got {answer.last_bytes(200)}") }
}
