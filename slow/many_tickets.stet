// Runs unnamed rolls with very many tickets through the built server. It takes ten minutes:
//
//     stet build && PROGRAM=tmp/main PORT=9000 stet run slow/many_tickets.stet
import net
import /test/server { ask, free_port, start_roll, with_server }

fn main() {
  port = free_port()
  with_server(port, ["--data", "tmp/many_tickets"], () => check_false_alarm(port))
  with_server(port, [], () => {
    check_false_alarm(port)
    check_ticket_for_each_centimeter(port)
  })
}

// The table follows a streak along 5 km, a little late, and then finds that it was nothing.
fn check_false_alarm(port: net.Port) {
  table = start_roll(port, ["grade A 3000 6000 8", "roll 54 50 4", "flaw 0 1 99"])
  var lines = List<Text>(), cuts = "", regrades = ""
  for number in 1..=125_000 {
    lines.extend(["at {4 * number}", "extend 1 {4 * number}"])
    (from, to) = (strip_end(number - 1), strip_end(number))
    cuts += "cut {to}\nticket {number} {from} {to} waste 99\nok\nok\n"
    regrades += "regrade {number} {from} {to} waste 0\n"
  }

  if ask(table, lines) != cuts { panic("the streak wasn't cut into strips") }
  if ask(table, ["rescore 1 0"]) != "{regrades}ok\n" { panic("wrong regrades") }
  closing = ask(table, ["end 500000"])
  if closing != "ticket 125001 499996 500000 waste 0\ntotal 0 500000\nok\n" {
    panic("wrong ending: {closing}")
  }
}

fn strip_end(number: Int) -> Int {
  if number <= 1 { number } else { 4 * (number - 1) }
}

fn check_ticket_for_each_centimeter(port: net.Port) {
  table = start_roll(port, ["grade A 3000 6000 8", "roll 500 50 1", "flaw 0 1 99"])
  var lines = List<Text>()
  for seen in 1..=340_000 { lines.extend(["at {seen}", "extend 1 {max(seen - 449, 1)}"]) }

  _ = ask(table, lines[..2 * 332_226])
  answer = ask(table, lines[2 * 332_226..])
  if not answer.starts_with("cut 331777\nticket 331777 331776 331777 waste 99\nok\n") {
    panic("wrong cut: {answer.first_bytes(80)}")
  }

  closing = ask(table, ["end 340000"])
  if closing != "ticket 339551 339550 340000 waste 99\ntotal 0 340000\nok\n" {
    panic("wrong ending: {closing}")
  }
}
