// README.md's two tables of lines, written for the claims. This shares no code with protocol.stet's
// reading and writing, so that one slip can't change both.
import ./ledger { Ticket, Totals }
import ./protocol { Answer, Refusal, Request, Resumption }
import ./roll { Closing }

// Whether a line from the table stands for the request.
pub spec fn spells(line: [u8], request: Request) -> Bool {
  words = line.word_list()
  is_utf8(line) and match request {
    :command(:grade(grade)) => words.size == (if grade.price is none { 5 } else { 6 })
      and words[0] == "grade"
      and words[1] == grade.name
      and is_number(words[2], grade.shortest)
      and is_number(words[3], grade.longest)
      and is_number(words[4], grade.max_points)
      and (if grade.price is some(price) { is_number(words[5], price) })
      and grade.shortest >= 50
      and is_name(grade.name)
    :command(:roll(machine)) => words.size == 4
      and words[0] == "roll"
      and is_number(words[1], machine.gap)
      and is_number(words[2], machine.lead)
      and is_number(words[3], machine.step)
    :named_roll(machine, name) => words.size == 5
      and words[0] == "roll"
      and is_number(words[1], machine.gap)
      and is_number(words[2], machine.lead)
      and is_number(words[3], machine.step)
      and words[4] == name
      and is_name(name)
    :command(:flaw(:add(flaw))) => words.size == 4
      and words[0] == "flaw"
      and is_number(words[1], flaw.from)
      and is_number(words[2], flaw.to - flaw.from)
      and is_number(words[3], flaw.severity)
    :command(:flaw(:extend(number, to))) => words.size == 3
      and words[0] == "extend"
      and is_number(words[1], number)
      and is_number(words[2], to)
    :command(:flaw(:rescore(number, severity))) => words.size == 3
      and words[0] == "rescore"
      and is_number(words[1], number)
      and is_number(words[2], severity)
    :command(:at(traveled)) =>
      words.size == 2 and words[0] == "at" and is_number(words[1], traveled)
    :command(:end(length)) => words.size == 2 and words[0] == "end" and is_number(words[1], length)
    :resume(name, standing) => words.size == 4
      and words[0] == "resume"
      and words[1] == name
      and is_name(name)
      and is_number(words[2], standing.tickets)
      and is_number(words[3], standing.distance)
    :tickets(name) =>
      words.size == 2 and words[0] == "tickets" and words[1] == name and is_name(name)
    :forget(name) => words.size == 2 and words[0] == "forget" and words[1] == name and is_name(name)
  }
}

spec fn is_number(word: [u8], number: Int) -> Bool {
  word.parse_digits(10) is some(value) and value == number
}

spec fn is_name(name: Str) -> Bool {
  name != "waste" and name.size <= 32 and every c in name.chars { not c.is_unsafe_to_print() }
}

// All that the table is sent for a command that was accepted.
pub spec fn answer_lines(answer: Answer) -> [u8] {
  match answer {
    :done => line_of(["ok"])
    :cuts(tickets) => cut_lines(tickets) + line_of(["ok"])
    :regrades(tickets) => ticket_lines("regrade", tickets) + line_of(["ok"])
    :closed(closing, _) => closing_lines(closing) + line_of(["ok"])
    :resumed(resumption) => resumption_lines(resumption) + line_of(["ok"])
    :listed(listing) =>
      ticket_lines("ticket", listing.tickets) + total_line(listing.totals) + line_of(["ok"])
  }
}

pub spec fn refusal_line(refusal: Refusal) -> [u8] {
  match refusal {
    :too_many_grades => line_of(["refused", "too_many_grades"])
    :no_grades => line_of(["refused", "no_grades"])
    :no_roll => line_of(["refused", "no_roll"])
    :no_flaw => line_of(["refused", "no_flaw"])
    :roll_running => line_of(["refused", "roll_running"])
    :moved_back => line_of(["refused", "moved_back"])
    :not_saving => line_of(["refused", "not_saving"])
    :name_taken => line_of(["refused", "name_taken"])
    :too_many_rolls => line_of(["refused", "too_many_rolls"])
    :unknown_roll => line_of(["refused", "unknown_roll"])
    :no_ticket => line_of(["refused", "no_ticket"])
    :too_late => line_of(["refused", "too_late"])
    :too_many_flaws => line_of(["bye", "too_many_flaws"])
    :not_saved => line_of(["bye", "not_saved"])
  }
}

pub spec fn closing_lines(closing: Closing) -> [u8] {
  cut_lines(closing.cuts)
    + (if closing.last is some(last) { ticket_line("ticket", last) } else { [] })
    + total_line(closing.totals)
}

pub spec fn resumption_lines(resumption: Resumption) -> [u8] {
  line_of(["resumed", signed_decimal(resumption.flaws), signed_decimal(resumption.traveled)])
    + ticket_lines("regrade", resumption.regrades)
    + cut_lines(resumption.cuts)
    + (if resumption.last is some(last) { ticket_line("ticket", last) } else { [] })
    + total_line(resumption.totals)
}

pub spec fn total_line(totals: Totals?) -> [u8] {
  sums = totals else return []
  line_of(["total", signed_decimal(sums.pieces), signed_decimal(sums.waste)])
}

pub spec fn ticket_lines(kind: [u8], tickets: [Ticket]) -> [u8] {
  tickets.flat_map(ticket => ticket_line(kind, ticket))
}

pub spec fn cut_lines(tickets: [Ticket]) -> [u8] { tickets.flat_map(cut_and_ticket) }

pub spec fn cut_and_ticket(ticket: Ticket) -> [u8] {
  opaque
  line_of(["cut", signed_decimal(ticket.to)]) + ticket_line("ticket", ticket)
}

pub spec fn ticket_line(kind: [u8], ticket: Ticket) -> [u8] {
  line_of([
    kind,
    signed_decimal(ticket.number),
    signed_decimal(ticket.from),
    signed_decimal(ticket.to),
    if ticket.grade is some(grade) { grade.name.bytes } else { "waste" },
    signed_decimal(ticket.points),
  ])
}

spec fn line_of(words: [[u8]]) -> [u8] { words.join(" ") + "\n" }
