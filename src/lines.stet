// README.md's two tables of lines, written for the claims. This shares no code with protocol.stet's
// reading and writing, so that one slip can't change both.
import ./protocol { Command }

// Whether a line from the table stands for the command.
pub spec fn spells(line: [u8], command: Command) -> Bool {
  words = line.word_list()
  is_utf8(line) and match command {
    :grade(grade) => words.size == (if grade.price is none { 5 } else { 6 })
      and words[0] == "grade"
      and words[1] == grade.name
      and is_number(words[2], grade.shortest)
      and is_number(words[3], grade.longest)
      and is_number(words[4], grade.max_points)
      and (if grade.price is some(price) { is_number(words[5], price) })
      and grade.shortest >= 50
      and is_name(grade.name)
    :roll(machine) => words.size == 4
      and words[0] == "roll"
      and is_number(words[1], machine.gap)
      and is_number(words[2], machine.lead)
      and is_number(words[3], machine.step)
    :flaw(flaw) => words.size == 4
      and words[0] == "flaw"
      and is_number(words[1], flaw.from)
      and is_number(words[2], flaw.to - flaw.from)
      and is_number(words[3], flaw.severity)
    :at(traveled) => words.size == 2 and words[0] == "at" and is_number(words[1], traveled)
    :end(length) => words.size == 2 and words[0] == "end" and is_number(words[1], length)
  }
}

spec fn is_number(word: [u8], number: Int) -> Bool {
  word.parse_digits(10) is some(value) and value == number
}

spec fn is_name(name: Str) -> Bool {
  name != "waste" and name.size <= 32 and every c in name.chars { not c.is_unsafe_to_print() }
}
