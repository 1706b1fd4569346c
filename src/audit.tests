// Checks a whole conversation as the mill would: from the lines alone, and with none of the
// server's code.

type Limits { name: Text, shortest: Int, longest: Int, max_points: Int }
type Stretch { from: Int, to: Int, grade: Text, points: Int }

pub type Audit {
  limits: List<Limits> = [],
  flaws: List<(Int, Int, Int)> = [],  // start, length and severity
  gap: Int = 0,
  lead: Int = 0,
  traveled: Int = 0,
  cuts: List<Int> = [],
  stretches: List<Stretch> = [],
  pub readonly rolls_ended: Int = 0,
}

pub fn Audit.new() -> Audit { Audit {} }

fn int(word: Str) -> Int { word.to_int() else panic("not a number: {word}") }

// Takes one line from the table, and all that the server answered.
pub fn Audit.check(edit self, command: Str, answer: Str) {
  if answer.starts_with("refused ") { return }
  expect answer.ends_with("ok\n")

  @hear_table(command)
  for line in answer.lines() { @hear_server(line) }
  for stretch in @stretches { @check_grade(stretch) }
  if command.starts_with("end ") {
    expect answer.contains("total ")
    self = Audit { rolls_ended: @rolls_ended + 1 }
  }
}

fn Audit.hear_table(edit self, line: Str) {
  match line.words().list() {
    ["grade", name, shortest, longest, points, ..] => @limits.push(Limits {
      name,
      shortest: int(shortest),
      longest: int(longest),
      max_points: int(points),
    })
    ["roll", gap, lead, _] => {
      @gap = int(gap)
      @lead = int(lead)
    }
    ["flaw", from, length, severity] => @flaws.push((int(from), int(length), int(severity)))
    ["at" | "end", traveled] => {
      expect int(traveled) >= @traveled
      @traveled = int(traveled)
    }
    else => panic("not a command: {line}")
  }
}

fn Audit.hear_server(edit self, line: Str) {
  match line.words().list() {
    ["cut", at] => {
      expect @traveled - @gap + @lead <= int(at) < @traveled
      @cuts.push(int(at))
    }
    ["ticket", number, from, to, grade, points] => {
      expect int(number) == @stretches.size + 1
      expect int(from) == (@stretches.last()?.to else 0) and int(to) > int(from)
      @stretches.push(Stretch { from: int(from), to: int(to), grade, points: int(points) })
    }
    ["regrade", number, from, to, grade, points] => {
      edit stretch = @stretches[int(number) - 1]
      expect stretch.from == int(from) and stretch.to == int(to)
      stretch.grade = grade
      stretch.points = int(points)
    }
    ["total", pieces, waste] => {
      expect @stretches.map(each => each.to)
        == if @traveled == 0 { @cuts } else { @cuts + [@traveled] }
      expect int(waste)
        == @stretches.filter(each => each.grade == "waste").sum(each => each.to - each.from)
      expect int(pieces) + int(waste) == @traveled
    }
    ["ok"] => {}
    else => panic("not an answer: {line}")
  }
}

fn Audit.check_grade(self, stretch: Stretch) {
  var points = 0
  for (from, length, severity) in @flaws {
    is_clear = from >= stretch.to or from + length <= stretch.from
    if not is_clear { points += severity }
  }

  length = stretch.to - stretch.from
  met = @limits.filter(
    each => each.shortest <= length <= each.longest and points <= each.max_points
  )
  expect stretch.points == points
  expect if stretch.grade == "waste" {
    met.is_empty()
  } else {
    met.any(each => each.name == stretch.grade)
  }
}
