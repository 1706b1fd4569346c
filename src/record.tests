import random

const first = Grade { name: "A", shortest: 60, longest: 90, max_points: 4, price: 100 }
const second = Grade { name: "B", shortest: 50, longest: 200, max_points: 12, price: 75 }

// The grade that ties with the first shows whether a ticket could come back under another name.
fn new_roll() -> Roll {
  Roll(Machine { gap: 100, lead: 10, step: 40 }, [first, Grade { ..first, name: "C" }, second])
}

test "a roll reads back as it was saved, after every kind of line" {
  var rng = random.new(11), regraded = 0
  for _ in 0..100 {
    var roll = new_roll()
    for _ in 0..rng.below(60) {
      expect decode_roll(encode_roll(roll)) == roll
      from = rng.below(roll.traveled + 50)
      match rng.below(7) {
        0 => _ = roll.change_flaws(:add(Flaw {
          from,
          to: from + 1 + rng.below(40),
          severity: rng.below(8),
        }))
        1 if roll.ledger.flaws.size > 0 => {
          index = rng.below(roll.ledger.flaws.size)
          _ = roll.change_flaws(:extend(index + 1, roll.ledger.flaws[index].to + rng.below(60)))
        }
        2 if roll.ledger.flaws.size > 0 =>
          _ = roll.change_flaws(:rescore(rng.below(roll.ledger.flaws.size) + 1, rng.below(16)))
        else => _ = roll.advance(roll.traveled + rng.below(50))
      }
    }

    _ = roll.finish(roll.traveled + rng.below(2) * rng.below(40))
    expect decode_roll(encode_roll(roll)) == roll
    regraded += roll.ledger.tickets.count(ticket => ticket.is_regraded)
  }

  expect regraded > 100
}

test "a file that's cut short or has a changed byte isn't taken for a roll" {
  var roll = new_roll()
  _ = roll.change_flaws(:add(Flaw { from: 5, to: 9, severity: 3 }))
  _ = roll.finish(100)
  contents = encode_roll(roll)
  for i in 0..contents.size {
    expect decode_roll(contents[..i]) is none
    var damaged = copy contents
    damaged[i] ^= 1
    expect decode_roll(damaged) is none
  }
}
