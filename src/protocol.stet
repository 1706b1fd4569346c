// The lines that a table sends and receives. README.md describes each one.
import ./cloth { Flaw, FlawChange, FlawNumber, Length, Points, Position, max_roll_length }
import ./grades { Price }
import ./ledger { Ticket, Totals }
import ./lines {
  answer_lines, closing_lines, cut_and_ticket, cut_lines, refusal_line, resumption_lines, spells,
  ticket_line, ticket_lines,
}
import ./roll { Closing, Machine, Roll, Span }

pub const max_line_size = 256

// The least that a grade's SHORTEST may be. Waste has no such limit, and a strip can be 1 cm.
const shortest_piece = 50
const max_name_size = 32
const waste_name = "waste"

pub data GradeLine {
  name: Text,
  shortest: Length,
  longest: Length,
  max_points: Points,
  price: Price?,
} where shortest <= longest

pub type Command =
  | grade(GradeLine)
  | roll(Machine)
  | flaw(FlawChange)
  | at(Position)
  | end(Position)

// A command concerns the connection's own roll, and the other requests a named one.
pub type Request =
  | command(Command)
  | named_roll(Machine, Text)
  | resume(Text, Standing)
  | tickets(Text)
  | forget(Text)

// How far a table had got: it has the first `tickets` tickets, and its cloth stands at `distance`.
pub data Standing { tickets: TicketCount, distance: Position }

// A roll can have a ticket for every centimeter.
type TicketCount = Int where 0 <= it <= max_roll_length

pub type Answer =
  | done
  | cuts(List<Ticket>)      // a cut at the end of each ticket
  | regrades(List<Ticket>)  // corrections to tickets that were already issued
  | closed(Closing, Roll)   // the roll's last lines, and the roll as it ended
  | resumed(Resumption)
  | listed(Listing)

// What a table that resumes a roll has to hear, with every ticket as it now stands.
pub data Resumption {
  flaws: Int,
  traveled: Position,
  regrades: List<Ticket>,  // the table's tickets that have ever been regraded
  cuts: List<Ticket>,      // the later tickets that end at a cut
  last: Ticket?,           // the one that ends with the roll, if the table lacks it
  totals: Totals?,         // none unless the roll has ended
}

// A roll's tickets as they now stand, and its totals if it has ended.
pub data Listing { tickets: List<Ticket>, totals: Totals? }

// Why a well-formed request wasn't done. It changed no roll, unless it's `not_saved`. After a flaw
// has been turned away the connection can't go on, since the roll's grades would be wrong.
pub table Refusal | ends_connection: Bool {
  too_many_grades | false
  no_grades       | false
  no_roll         | false
  no_flaw         | false
  roll_running    | false
  moved_back      | false
  not_saving      | false
  name_taken      | false
  too_many_rolls  | false
  unknown_roll    | false
  no_ticket       | false
  too_late        | false
  too_many_flaws  | true
  not_saved       | true
}

// Returns none if the line isn't a request, or has a name or a number that isn't allowed.
pub fn parse_request(line: [u8]) -> Request? {
  claim never panics
  claim if result is some(request) { spells(line, request) }
  claim every request: Request {
    if spells(line, request) { result == request }
  }

  match (try line.utf8()).words().list() {
    ["grade", name, shortest, longest, points] =>
      :command(:grade(try parse_grade(name, shortest, longest, points, none)))
    ["grade", name, shortest, longest, points, price_word] => {
      price = try Price.of(try number(price_word))
      :command(:grade(try parse_grade(name, shortest, longest, points, price)))
    }
    ["roll", gap, lead, step] => :command(:roll(try parse_machine(gap, lead, step)))
    ["roll", gap, lead, step, name] if is_name(name) =>
      :named_roll(try parse_machine(gap, lead, step), name)
    ["flaw", from, length, severity] =>
      :command(:flaw(:add(try parse_flaw(from, length, severity))))
    ["extend", flaw, to] =>
      :command(:flaw(:extend(try FlawNumber.of(try number(flaw)), try Position.of(try number(to)))))
    ["rescore", flaw, severity] => :command(
      :flaw(:rescore(try FlawNumber.of(try number(flaw)), try Points.of(try number(severity))))
    )
    ["at", traveled] => :command(:at(try Position.of(try number(traveled))))
    ["end", length] => :command(:end(try Position.of(try number(length))))
    ["resume", name, tickets, distance] if is_name(name) => :resume(name, Standing {
      tickets: try TicketCount.of(try number(tickets)),
      distance: try Position.of(try number(distance)),
    })
    ["tickets", name] if is_name(name) => :tickets(name)
    ["forget", name] if is_name(name) => :forget(name)
    else => none
  }
}

fn parse_grade(name: Str, from: Str, to: Str, points: Str, price: Price?) -> GradeLine? {
  shortest = try Length.of(try number(from))
  longest = try Length.of(try number(to))
  if not is_name(name) or shortest < shortest_piece or shortest > longest { return none }
  GradeLine { name, shortest, longest, max_points: try Points.of(try number(points)), price }
}

fn is_name(name: Str) -> Bool {
  name != waste_name
    and name.size <= max_name_size
    and not name.chars.any(c => c.is_unsafe_to_print())
}

fn parse_machine(gap_word: Str, lead_word: Str, step_word: Str) -> Machine? {
  gap = try Span.of(try number(gap_word))
  lead = try Span.of(try number(lead_word))
  step = try Span.of(try number(step_word))
  if lead + step > gap { none } else { Machine { gap, lead, step } }
}

fn parse_flaw(position: Str, length: Str, severity: Str) -> Flaw? {
  from = try Position.of(try number(position))
  to = try Position.of(from + (try Length.of(try number(length))))
  Flaw { from, to, severity: try Points.of(try number(severity)) }
}

fn number(word: Str) -> Int? { Int.of(try word.parse_digits(10)) }

pub fn format_answer(answer: Answer) -> Text {
  claim result == answer_lines(answer)

  lines = match answer {
    :done => ""
    :cuts(tickets) => format_cuts(tickets)
    :regrades(tickets) => format_tickets("regrade", tickets)
    :closed(closing, _) => format_closing(closing)
    :resumed(resumption) => format_resumption(resumption)
    :listed(listing) => format_tickets("ticket", listing.tickets) + format_totals(listing.totals)
  }

  lines + "ok\n"
}

pub fn format_refusal(refusal: Refusal) -> Text {
  claim result == refusal_line(refusal)

  if refusal.ends_connection { "bye {refusal.name}\n" } else { "refused {refusal.name}\n" }
}

fn format_cuts(tickets: [Ticket]) -> Text {
  claim result == cut_lines(tickets)

  var lines = ""
  for ticket in tickets { lines += format_cut(ticket) }
  lines
}

fn format_cut(ticket: Ticket) -> Text {
  claim result == cut_and_ticket(ticket)

  "cut {ticket.to}\n{format_ticket("ticket", ticket)}"
}

fn format_tickets(word: Str, tickets: [Ticket]) -> Text {
  claim result == ticket_lines(word, tickets)

  var lines = ""
  for ticket in tickets { lines += format_ticket(word, ticket) }
  lines
}

fn format_closing(closing: Closing) -> Text {
  claim result == closing_lines(closing)

  var lines = format_cuts(closing.cuts)
  if closing.last is some(last) { lines += format_ticket("ticket", last) }
  lines + format_totals(closing.totals)
}

fn format_resumption(resumption: Resumption) -> Text {
  claim result == resumption_lines(resumption)

  var lines = "resumed {resumption.flaws} {resumption.traveled}\n"
  lines += format_tickets("regrade", resumption.regrades)
  lines += format_cuts(resumption.cuts)
  if resumption.last is some(last) { lines += format_ticket("ticket", last) }
  lines + format_totals(resumption.totals)
}

fn format_totals(totals: Totals?) -> Text {
  if totals is some(sums) { "total {sums.pieces} {sums.waste}\n" } else { "" }
}

fn format_ticket(word: Str, ticket: Ticket) -> Text {
  claim result == ticket_line(word, ticket)

  Ticket { number: id, from, to, points, grade, .. } = ticket
  "{word} {id} {from} {to} {grade?.name else waste_name} {points}\n"
}
