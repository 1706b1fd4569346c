// Checks a whole conversation as the mill would: from the lines alone, and with none of the
// server's code.

type Limits { name: Text, shortest: Int, longest: Int, max_points: Int, price: Int }
type Stretch { from: Int, to: Int, grade: Text, points: Int }

pub type Audit {
  names: Set<Text>?,  // of the rolls that are kept, if the server has a data folder
  limits: List<Limits> = [],
  is_after_refused_roll: Bool = false,  // with no grade since
  flaws: List<(Int, Int, Int)> = [],    // start, length and severity
  gap: Int = 0,
  lead: Int = 0,
  traveled: Int = 0,
  cuts: List<Int> = [],
  stretches: List<Stretch> = [],
  pub readonly rolls_ended: Int = 0,
}

pub fn Audit.new(is_saving: Bool = false) -> Audit {
  Audit { names: if is_saving { Set<Text>() } else { none } }
}

pub fn int(word: Str) -> Int { word.to_int() else panic("not a number: {word}") }

// Takes one line from the table, and all that the server answered. It can't follow a `resume` or
// `tickets` for a roll that's kept.
pub fn Audit.check(edit self, command: Str, answer: Str) {
  if command.starts_with("grade ") and @is_after_refused_roll and @gap == 0 {
    @limits.clear()
    @is_after_refused_roll = false
  }

  if @due_refusal(command) is some(reason) {
    expect answer == "refused {reason}\n"
    if command.starts_with("roll ") { @is_after_refused_roll = true }
    return
  }

  expect answer.lines().last() == "ok" and answer.lines().count(line => line == "ok") == 1

  expect regraded_numbers(answer) == @touched_numbers(command)
  @hear_table(command)
  for line in answer.lines() { @hear_server(line) }
  for stretch in @stretches { @check_grade(stretch) }
  if command.starts_with("end ") {
    expect answer.contains("total ")
    self = Audit { names: @names, rolls_ended: @rolls_ended + 1 }
  } else {
    expect @stretches.map(each => each.to) == @cuts
  }
}

fn Audit.due_refusal(self, command: Str) -> Text? {
  is_running = @gap > 0
  match command.words().list() {
    ["roll", _, _, _, _] | ["resume" | "tickets" | "forget", ..] if @names is none => "not_saving"
    ["grade" | "roll" | "resume", ..] if is_running => "roll_running"
    ["grade", ..] if @limits.size == 16 => "too_many_grades"
    ["roll", ..] if @limits.is_empty() => "no_grades"
    ["roll", _, _, _, name] if @is_kept(name) => "name_taken"
    ["resume" | "tickets" | "forget", name, ..] if not @is_kept(name) => "unknown_roll"
    ["flaw" | "extend" | "rescore" | "at" | "end", ..] if not is_running => "no_roll"
    ["extend" | "rescore", number, _] if int(number) > @flaws.size => "no_flaw"
    ["extend", number, to] if int(to) < @flaws[int(number) - 1].0 + @flaws[int(number) - 1].1 =>
      "moved_back"
    ["at" | "end", traveled] if int(traveled) < @traveled => "moved_back"
    else => none
  }
}

fn Audit.is_kept(self, name: Str) -> Bool { @names is some(names) and names.has(name) }

fn Audit.usual_price(self, name: Str) -> Int {
  if @limits.is_empty() { return 100 }
  var lowest = Int.max_value()
  for each in @limits {
    if each.name == name { return each.price }
    lowest = min(lowest, each.price - each.price / 4)
  }

  lowest
}

fn Audit.hear_table(edit self, line: Str) {
  words = line.words().list()
  match words {
    ["grade", name, shortest, longest, points, ..] => @limits.push(Limits {
      name,
      shortest: int(shortest),
      longest: int(longest),
      max_points: int(points),
      price: words.get(5).map(price => int(price)) else @usual_price(name),
    })
    ["roll", gap, lead, ..] => {
      @gap = int(gap)
      @lead = int(lead)
      if edit @names is some(names) and words.get(4) is some(name) { names.add(name) }
    }
    ["flaw", from, length, severity] => @flaws.push((int(from), int(length), int(severity)))
    ["extend", number, to] => {
      (from, _, severity) = @flaws[int(number) - 1]
      @flaws[int(number) - 1] = (from, int(to) - from, severity)
    }
    ["rescore", number, severity] => @flaws[int(number) - 1].2 = int(severity)
    ["at" | "end", traveled] => @traveled = int(traveled)
    else => panic("not a command: {line}")
  }
}

fn Audit.hear_server(edit self, line: Str) {
  match line.words().list() {
    ["cut", at] => {
      expect @traveled - @gap + @lead <= int(at) < @traveled
      @cuts.push(int(at))
    }
    ["ticket", number, from, to, grade, points] => {
      expect int(number) == @stretches.size + 1
      expect int(from) == (@stretches.last()?.to else 0) and int(to) > int(from)
      @stretches.push(Stretch { from: int(from), to: int(to), grade, points: int(points) })
    }
    ["regrade", number, from, to, grade, points] => {
      edit stretch = @stretches[int(number) - 1]
      expect stretch.from == int(from) and stretch.to == int(to)
      stretch.grade = grade
      stretch.points = int(points)
    }
    ["total", pieces, waste] => {
      expect @stretches.map(each => each.to)
        == if @traveled == 0 { @cuts } else { @cuts + [@traveled] }
      expect int(waste)
        == @stretches.filter(each => each.grade == "waste").sum(each => each.to - each.from)
      expect int(pieces) + int(waste) == @traveled
    }
    ["ok"] => {}
    else => panic("not an answer: {line}")
  }
}

fn Stretch.holds_any_of(self, from: Int, length: Int) -> Bool {
  not (from >= @to or from + length <= @from)
}

fn regraded_numbers(answer: Str) -> List<Int> {
  answer.lines().filter_map(line => int(try (try line.strip_prefix("regrade ")).words().first()))
}

// The tickets that a command puts a flaw in for the first time, or changes a flaw's severity in.
fn Audit.touched_numbers(self, command: Str) -> List<Int> {
  match command.words().list() {
    ["flaw", from, length, _] => @numbers_holding(int(from), int(length))
    ["extend", number, to] => {
      (from, length, _) = @flaws[int(number) - 1]
      before = @numbers_holding(from, length)
      @numbers_holding(from, int(to) - from).filter(each => not before.has(each))
    }
    ["rescore", number, severity] => {
      (from, length, before) = @flaws[int(number) - 1]
      if int(severity) == before { [] } else { @numbers_holding(from, length) }
    }
    else => []
  }
}

fn Audit.numbers_holding(self, from: Int, length: Int) -> List<Int> {
  List
    .filled_by(@stretches.size, i => i + 1)
    .filter(number => @stretches[number - 1].holds_any_of(from, length))
}

// A stretch must have the first of the dearest grades that it meets.
fn Audit.check_grade(self, stretch: Stretch) {
  var points = 0
  for (from, length, severity) in @flaws {
    if stretch.holds_any_of(from, length) { points += severity }
  }

  length = stretch.to - stretch.from
  var due = "waste", due_price = 0
  for each in @limits {
    is_met = each.shortest <= length <= each.longest and points <= each.max_points
    if is_met and each.price > due_price {
      due = each.name
      due_price = each.price
    }
  }

  expect (stretch.grade, stretch.points) == (due, points)
}
