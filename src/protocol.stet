// The lines that a table sends and receives. README.md describes each one.
import ./cloth { Length, Points }
import ./grades { Price }

pub const max_line_size = 256

// With the roll's length, this limits how many tickets a connection can make the server keep.
const shortest_piece = 50
const max_name_size = 32
const waste_name = "waste"

pub data GradeLine {
  name: Text,
  shortest: Length,
  longest: Length,
  max_points: Points,
  price: Price?,
} where shortest <= longest

pub type Command = grade(GradeLine)

// Why a well-formed command changed nothing.
pub type Refusal = too_many_grades

// Returns none if the line isn't a command, or has a number that's out of range.
pub fn parse_command(line: [u8]) -> Command? {
  match (try line.utf8()).words().list() {
    ["grade", name, shortest, longest, points] =>
      :grade(try parse_grade(name, shortest, longest, points, none))
    ["grade", name, shortest, longest, points, price] =>
      :grade(try parse_grade(name, shortest, longest, points, try Price.of(try number(price))))
    else => none
  }
}

fn parse_grade(name: Str, from: Str, to: Str, points: Str, price: Price?) -> GradeLine? {
  shortest = try Length.of(try number(from))
  longest = try Length.of(try number(to))
  if not is_grade_name(name) or shortest < shortest_piece or shortest > longest { return none }
  GradeLine { name, shortest, longest, max_points: try Points.of(try number(points)), price }
}

fn is_grade_name(name: Str) -> Bool {
  name != waste_name
    and name.size <= max_name_size
    and not name.chars.any(c => c.is_unsafe_to_print())
}

fn number(word: Str) -> Int? { Int.of(try word.parse_digits(10)) }
