// A table that has a named roll, and does as README.md says after a break.
import random
import server/scenarios { close, write_bytes }
import ./audit { int }
import ./scene { send, whole_lines }

pub const gap = 120
pub const lead = 30
pub const small_setup = "grade A 80 160 4\ngrade B 50 110 12\nroll {gap} {lead} 40"

// All that a table has to show for a roll.
pub data Outcome { cuts: List<Int> = [], tickets: List<Text> = [], total: Text? = none }

pub data ResumingTable {
  id: Text,
  name: Text,  // its roll's
  setup: Text = small_setup,
  has_roll: Bool = true,  // whether its `roll` got `ok`
  lines: List<Text>,      // all that it has to say after its `roll`
  done: Int = 0,          // how many of those it needn't send again
  distance: Int = 0,      // where its cloth stands
  connection: Text = "",
  connections: Int = 0,
  is_connected: Bool = false,
  repeats_saved_changes: Bool = false,  // even those that came before a saved flaw or report
  outcome: Outcome = Outcome {},
}

pub fn ResumingTable.start(name: Str, take lines: List<Text>) -> ResumingTable {
  expect send(name, "{small_setup} {name}\n") == "ok\nok\nok\n"
  ResumingTable { id: name, name, lines, connection: name, is_connected: true }
}

// A table that has yet to ask for its roll.
pub fn ResumingTable.wanting(
  id: Str,
  name: Str,
  opening: Str,
  take lines: List<Text>,
) -> ResumingTable {
  ResumingTable { id, name, setup: opening, has_roll: false, lines }
}

fn distance_in(line: Str) -> Int? {
  ["at" | "end", distance] = line.words().list() else return none
  int(distance)
}

fn changes_flaw(line: Str) -> Bool { line.starts_with("extend ") or line.starts_with("rescore ") }

// A roll starts at 0, so even its first `at 0` is a repeat.
fn ResumingTable.repeats_distance(self, index: Int) -> Bool {
  distance = distance_in(@lines[index]) else return false
  distance == 0 or @lines[..index].any(line => distance_in(line) == distance)
}

// Up to `size` lines that can be sent without waiting for an answer.
fn ResumingTable.next_lines(self, size: Int) -> List<Text> {
  var lines = List<Text>(), is_repeating = false
  for index in @done..min(@done + size, @lines.size) {
    line = @lines[index]
    if distance_in(line) is some(distance) and distance > @stops_at() { break }
    if is_repeating and changes_flaw(line) { break }
    if @repeats_distance(index) { is_repeating = true }
    lines.push(line)
  }

  lines
}

// The cloth stops a lead past the first report that's unanswered.
pub fn ResumingTable.stops_at(self) -> Int {
  (@lines[@done..].filter_map(distance_in).first() else panic("no report is left")) + lead
}

// Takes in what arrived, and returns how many answers were whole.
fn ResumingTable.hear(edit self, lines: [Text]) -> Int {
  var answers = 0
  for i, line in lines {
    match line.words().list() {
      ["cut", at] => expect int(at) >= @distance - gap
      ["ticket", number, from, to, grade, points] => {
        expect int(number) == @outcome.tickets.size + 1
        if i > 0 and lines[i - 1] == "cut {to}" { @outcome.cuts.push(int(to)) }
        @outcome.tickets.push("{from} {to} {grade} {points}")
      }
      ["regrade", number, from, to, grade, points] => {
        expect @outcome.tickets[int(number) - 1].starts_with("{from} {to} ")
        @outcome.tickets[int(number) - 1] = "{from} {to} {grade} {points}"
      }
      ["total", _, _] => @outcome.total = line
      ["ok"] => answers += 1
      ["refused", "moved_back"] if @lines[@done + answers].starts_with("extend ") => answers += 1
      ["bye", "not_saved" | "shutting_down"] => @is_connected = false
      else => expect line.starts_with("resumed ")
    }
  }

  answers
}

// Counts as done the lines up to the last flaw or report that the roll is sure to have.
fn ResumingTable.skip_saved(edit self, flaws: Int, last: Int) {
  var number = 0
  for index, line in @lines {
    if line.starts_with("flaw ") { number += 1 }
    is_saved = match distance_in(line) {
      some(_) if line.starts_with("end ") => false
      some(distance) => distance < last or (distance == last and not @repeats_distance(index))
      none => line.starts_with("flaw ") and number <= flaws
    }

    if is_saved { @done = max(@done, index + 1) }
  }
}

// A scene would open a new connection in place of a closed one, so the table has to notice.
fn ResumingTable.say(edit self, lines: [Text]) -> List<Text> {
  reply = write_bytes(@connection, "{lines.join("\n")}\n", 1s)
  @is_connected = not reply.is_closed()
  whole_lines(reply.bytes().utf8_lossy())
}

fn ResumingTable.reconnect(edit self) {
  @connections += 1
  @connection = "{@id}-{@connections}"
}

// Until its `roll` gets `ok`, a table sends nothing else, and never resumes.
fn ResumingTable.ask_for_roll(edit self, arrives: fn(List<Text>) -> List<Text>) {
  var lines = "{@setup} {@name}".lines().map(line => "{line}")
  if @is_connected { lines = copy lines.last_items(1) } else { @reconnect() }

  match arrives(@say(lines)).get(lines.size - 1) {
    some("ok") => @has_roll = true
    some("refused name_taken") => @name += "+"
    else => @is_connected = false
  }
}

// Asks for its roll, sends some lines, or resumes, and hears what `arrives` leaves of the answers.
pub fn ResumingTable.take_turn(edit self, size: Int, arrives: fn(List<Text>) -> List<Text>) {
  if not @has_roll {
    @ask_for_roll(arrives)
    return
  }

  if @is_connected {
    lines = @next_lines(size)
    @distance = max(@distance, lines.filter_map(distance_in).max() else 0)
    heard = arrives(@say(lines))
    answers = @hear(heard)
    @done += answers
    if answers < lines.size { @is_connected = false }
    return
  }

  @reconnect()
  heard = arrives(@say(["resume {@name} {@outcome.tickets.size} {@distance}"]))
  if @hear(heard) == 0 {
    @is_connected = false
    return
  }

  ["resumed", flaws, last] = heard[0].words().list() else panic("not resumed: {heard}")
  answered = @done
  @skip_saved(int(flaws), int(last))
  if @repeats_saved_changes {
    again = @lines[answered..@done].filter(line => changes_flaw(line))
    @lines = @lines[..@done] + again + @lines[@done..]
  }
}

// If the answers are lost, they break off at a random line.
pub fn ResumingTable.take_risky_turn(edit self, size: Int, is_lost: Bool, edit rng: random.Rng) {
  @take_turn(size, answers => {
    copy answers[..if is_lost { rng.below(answers.size + 1) } else { answers.size }]
  })

  expect @connections < 1000  // It isn't being turned away for good.
}

pub fn ResumingTable.is_done(self) -> Bool { @outcome.total is not none }

pub fn ResumingTable.finish(edit self) {
  for _ in 0..@lines.size + 3 {
    if not @is_done() { @take_turn(1, lines => copy lines) }
  }
}

// What the lines give on a roll that has no name and no break.
pub fn unbroken(lines: [Text], opening: Str = small_setup) -> Outcome {
  expect send("steady", "{opening}\n") == "ok\nok\nok\n"
  var table = ResumingTable {
    id: "steady",
    name: "",
    lines,
    connection: "steady",
    is_connected: true,
  }

  table.finish()
  close("steady")
  expect table.is_done()
  table.outcome
}

// The tickets of the roll R1, in an Outcome's form.
pub fn listed(connection: Str) -> List<Text> {
  whole_lines(send(connection, "tickets R1\n"))
    .filter(line => line.starts_with("ticket "))
    .map(line => line.words().list()[2..].join(" "))
}
