import random
import /src/cloth { Flaw, Position }
import /src/grades { Grade }
import /src/ledger { Ticket }
import /src/roll { Machine, Roll }

// A small roll with many flaws, and the distances that a table which keeps its step reports. The
// last one is the roll's end.
pub data Job { machine: Machine, grades: List<Grade>, flaws: List<Flaw>, reports: List<Position> }

pub fn flawed_job(edit rng: random.Rng, max_sight: Int) -> Job {
  lead = 1 + rng.below(5)
  step = 1 + rng.below(max_sight)
  machine = Machine { gap: lead + step + rng.below(max_sight - step + 1), lead, step }
  grades = List.filled_by(1 + rng.below(3), i => {
    shortest = 1 + rng.below(20)
    longest = shortest + rng.below(3) * rng.below(10)
    Grade { name: "G{i}", shortest, longest, max_points: rng.below(6), price: 1 + rng.below(9) }
  })

  flaws = List.filled_by(rng.below(20), _ => {
    from = rng.below(100)
    Flaw { from, to: from + 1 + rng.below(2) * rng.below(12), severity: rng.below(8) }
  })

  var reports = List<Position>(), traveled = 0
  while traveled < 100 {
    traveled += if rng.below(2) == 0 { step } else { rng.below(step + 1) }
    reports.push(traveled)
  }

  Job { machine, grades, flaws, reports }
}

// Sends the flaws that have come into view and then the distance, and returns the new tickets.
pub fn Job.report(self, edit roll: Roll, index: Int) -> List<Ticket> {
  traveled = @reports[index]
  for flaw in @flaws {
    if roll.traveled <= flaw.from < traveled { expect roll.change_flaws(:add(flaw)) == [] }
  }

  if index < @reports.size - 1 { return roll.advance(traveled) }
  closing = roll.finish(traveled)
  if closing.last is some(last) { closing.cuts + [last] } else { closing.cuts }
}

pub fn Job.points(self, from: Int, to: Int) -> Int {
  @flaws.filter(flaw => flaw.from < to and from < flaw.to).sum(flaw => Int(flaw.severity))
}

// Whether any piece that starts at `from`, and ends at `first_end` or later, would meet a grade.
pub fn Job.has_piece(self, from: Int, first_end: Int) -> Bool {
  length = @reports[@reports.size - 1]
  for grade in @grades {
    for end in max(from + grade.shortest, first_end)..=min(from + grade.longest, length) {
      if @points(from, end) <= grade.max_points { return true }
    }
  }

  false
}
