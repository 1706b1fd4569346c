const first = Grade { name: "A", shortest: 300, longest: 600, max_points: 4, price: 100 }
const second = Grade { name: "B", shortest: 100, longest: 600, max_points: 10, price: 75 }

fn describe(ticket: Ticket) -> Text {
  "{ticket.number}: {ticket.from}-{ticket.to} {ticket.grade?.name else "waste"} {ticket.points}"
}

test "a flaw that ends or starts at a cut counts on one side only" {
  var ledger = Ledger([first, second])
  expect ledger.change_flaws(:add(Flaw { from: 400, to: 420, severity: 11 })) == []
  expect describe(ledger.issue(400)) == "1: 0-400 A 0"
  expect describe(ledger.issue(420)) == "2: 400-420 waste 11"
  expect describe(ledger.issue(620)) == "3: 420-620 B 0"
  expect ledger.totals() == Totals { pieces: 600, waste: 20 }
}

test "a flaw that's cut in two counts in full on both sides" {
  var ledger = Ledger([first, second])
  _ = ledger.change_flaws(:add(Flaw { from: 399, to: 401, severity: 3 }))
  _ = ledger.change_flaws(:add(Flaw { from: 10, to: 11, severity: 2 }))
  expect describe(ledger.issue(400)) == "1: 0-400 B 5"
  expect describe(ledger.issue(800)) == "2: 400-800 A 3"
}

test "a late flaw corrects the tickets that it touches, and counts against the next" {
  var ledger = Ledger([first, second])
  for to in [400, 800, 1200] { _ = ledger.issue(to) }

  corrected = ledger.change_flaws(:add(Flaw { from: 400, to: 1201, severity: 6 }))
  expect corrected.map(describe) == ["2: 400-800 B 6", "3: 800-1200 B 6"]
  expect ledger.change_flaws(:add(Flaw { from: 799, to: 800, severity: 5 })).map(describe)
    == ["2: 400-800 waste 11"]
  expect describe(ledger.issue(1600)) == "4: 1200-1600 B 6"
  expect ledger.totals() == Totals { pieces: 1200, waste: 400 }
}

test "a flaw that's extended late counts once in each ticket, and in the next" {
  var ledger = Ledger([first, second])
  _ = ledger.change_flaws(:add(Flaw { from: 390, to: 400, severity: 6 }))
  for to in [400, 800, 1200] { _ = ledger.issue(to) }

  expect ledger.change_flaws(:extend(1, 801)).map(describe) == ["2: 400-800 B 6", "3: 800-1200 B 6"]
  expect ledger.change_flaws(:extend(1, 1201)) == []
  expect describe(ledger.tickets[0]) == "1: 0-400 B 6"
  expect describe(ledger.issue(1600)) == "4: 1200-1600 B 6"
}

test "a ticket remembers a regrade, even one that changed nothing" {
  var ledger = Ledger([first, second])
  _ = ledger.change_flaws(:add(Flaw { from: 10, to: 20, severity: 1 }))
  for to in [400, 800, 1200, 1600] { _ = ledger.issue(to) }

  _ = ledger.change_flaws(:extend(1, 401))
  _ = ledger.change_flaws(:add(Flaw { from: 1200, to: 1201, severity: 0 }))
  expect ledger.tickets.map(ticket => ticket.is_regraded) == [false, true, false, true]
}

test "a flaw that's rescored late corrects its tickets, down or up, and counts anew in the next" {
  var ledger = Ledger([first, second])
  _ = ledger.change_flaws(:add(Flaw { from: 400, to: 1201, severity: 1 }))
  _ = ledger.change_flaws(:add(Flaw { from: 500, to: 510, severity: 5 }))
  for to in [400, 800, 1200] { _ = ledger.issue(to) }

  expect ledger.change_flaws(:rescore(1, 6)).map(describe)
    == ["2: 400-800 waste 11", "3: 800-1200 B 6"]
  expect ledger.totals() == Totals { pieces: 800, waste: 400 }
  expect ledger.change_flaws(:rescore(1, 2)).map(describe) == ["2: 400-800 B 7", "3: 800-1200 A 2"]
  expect describe(ledger.issue(1600)) == "4: 1200-1600 A 2"
  expect ledger.totals() == Totals { pieces: 1600, waste: 0 }
  expect ledger.tickets.map(ticket => ticket.is_regraded) == [false, true, true, false]
}

test "a flaw that's given the severity it has changes nothing" {
  var ledger = Ledger([first, second], [Flaw { from: 10, to: 20, severity: 3 }])
  _ = ledger.issue(400)
  before = ledger
  expect ledger.change_flaws(:rescore(1, 3)) == []
  expect ledger == before
}
