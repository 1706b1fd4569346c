import /src/cloth { Flaw }
import /src/desk { Desk }
import /src/talk { answer_to }
import ./audit { int }

// A careful table whose rolls have no name, so that it starts a new one after a break. It keeps its
// own positions from the true start of the cloth.
pub data RestartingTable {
  setup: List<Text>,
  desk: Desk = Desk(none),
  origin: Int = 0,  // where the server's roll starts
  flaws: List<Flaw> = [],
  cuts: List<Int> = [],
  tickets: List<Text> = [],
  restarts_after_waste: List<Int> = [],  // how many tickets it had at each
}

// Returns the lines of the answer that come before its `ok`.
pub fn RestartingTable.say(edit self, line: Str) -> List<Text> {
  answer = answer_to(edit @desk, line).strip_suffix("ok\n") else panic("refused: {line}")
  answer.lines().map(each => "{each}")
}

pub fn RestartingTable.hear(edit self, lines: [Text]) {
  for line in lines {
    match line.words().list() {
      ["cut", at] => @cuts.push(@origin + int(at))
      ["ticket", _, from, to, grade, points] =>
        @tickets.push("{@origin + int(from)}-{@origin + int(to)} {grade} {points}")
      else => expect line.starts_with("total ")
    }
  }
}

pub fn RestartingTable.send_flaw(edit self, flaw: Flaw) {
  Flaw { from, to, severity } = flaw
  start = max(from, @origin)
  if start < to {
    expect @say("flaw {start - @origin} {to - start} {severity}") == []
  }
}

// Starts a roll at the last cut that was heard of, as README.md says to.
pub fn RestartingTable.connect(edit self) {
  @desk = Desk(none)
  @origin = @cuts.last() else 0
  for line in copy @setup { expect @say(line) == [] }
  for flaw in copy @flaws { @send_flaw(flaw) }
}
