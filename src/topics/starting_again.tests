// A table that can't go on with its roll starts a new one from its last cut.
import random
import server/scenarios { close, kill, start }
import /src/cloth { Flaw }
import /src/helpers/restarting_table { RestartingTable }
import /src/helpers/sample_rolls { setup }
import /src/helpers/scene { send, with_server }

with scenarios

test "a roll ends with its connection" {
  with_server(() => {
    _ = send("a", "{setup}at 100\nat 63")
    close("a")
    expect send("a", "at 6300\n") == "refused no_roll\n"
  })
}

test "a table goes on from its last cut, after losing its connection or its server" {
  is_crash = each(false, true)
  with_server(() => {
    expect send("a", "{setup}flaw 1200 10 8\nflaw 4100 20 2\nat 4400\n")
      .ends_with("cut 4100\nticket 1 0 4100 A 8\nok\n")
    expect send("a", "flaw 5000 5 7\nat 5100\n") == "ok\nok\n"
    if is_crash {
      kill()
      start([])
    }

    close("a")

    // Everything is now 4100 less. The two flaws since the cut still cost this piece its A.
    expect send("a", "{setup}flaw 0 20 2\nflaw 900 5 7\nat 1000\n") == "ok\n".repeat(6)
    expect send("a", "flaw 3400 30 99\nat 3700\n")
      == "ok\ncut 3400\nticket 1 0 3400 B 9\ncut 3430\nticket 2 3400 3430 waste 99\nok\n"
    expect send("a", "end 6500\n") == "ticket 3 3430 6500 A 0\ntotal 6470 30\nok\n"
  })
}

test "a cut that passed the knife while the table was away isn't ordered" {
  with_server(() => {
    _ = send("a", "{setup}at 6200\n")
    close("a")
    expect send("a", "{setup}at 7000\n") == "ok\nok\nok\ncut 6550\nticket 1 0 6550 waste 0\nok\n"
  })
}

test "after too_late, a table goes on with a new roll from the last cut that was made" {
  with_server(is_saving: true, () => {
    expect send("a", "grade A 300 600 8\nroll 500 50 200 T1\n") == "ok\nok\n"
    expect send("a", "flaw 900 10 3\nat 200\nat 400\nat 600\nat 800\n") == "ok\n".repeat(5)
    expect send("a", "at 1000\n") == "cut 600\nticket 1 0 600 A 0\nok\n"  // This is lost.
    close("a")
    expect send("a", "resume T1 0 1101\n") == "refused too_late\n"

    close("a")
    expect send("a", "grade A 300 600 8\nroll 500 50 200 T2\n") == "ok\nok\n"
    expect send("a", "flaw 900 10 3\nat 1101\n") == "ok\ncut 651\nticket 1 0 651 waste 0\nok\n"
    expect send("a", "end 1200\n") == "ticket 2 651 1200 A 3\ntotal 549 651\nok\n"
    expect send("a", "tickets T1\n") == "ticket 1 0 600 A 0\nok\n"
    expect send("a", "forget T1\ntickets T1\n") == "ok\nrefused unknown_roll\n"
  })
}

test "after a distance that's too large, a table goes on with a new roll from its last real cut" {
  (first, second) = each(("", ""), ("T1", "T2"))
  with_server(is_saving: true, () => {
    expect send("a", "grade A 300 600 8\nroll 500 50 200 {first}\n") == "ok\nok\n"
    expect send("a", "flaw 900 10 3\nat 1000\n") == "ok\ncut 600\nticket 1 0 600 A 0\nok\n"
    expect send("a", "at 120000\n") == "cut 119550\nticket 2 600 119550 waste 3\nok\n"
    expect send("a", "at 1200\nend 1200\n") == "refused moved_back\n".repeat(2)

    // Everything is now 600 less.
    close("a")
    expect send("a", "grade A 300 600 8\nroll 500 50 200 {second}\n") == "ok\nok\n"
    expect send("a", "flaw 300 10 3\nat 600\nend 600\n")
      == "ok\nok\nticket 1 0 600 A 3\ntotal 600 0\nok\n"
  })
}

// Whether the last ticket would be waste, if the table heard these lines.
fn would_follow_waste(table: RestartingTable, lines: [Text]) -> Bool {
  (table.tickets + lines).last() is some(ticket) and ticket.contains(" waste ")
}

// On a bad network, one answer in ten breaks off after some of its tickets, or before any.
type Network = steady | bad | bad_except_after_waste

// Runs the roll that the seed stands for.
fn run_table(seed: Int, network: Network) -> RestartingTable {
  var rng = random.new(seed), luck = random.new(seed + 1000)
  step = 1 + rng.below(40)
  var table = RestartingTable {
    setup: [
      "grade A {80 + rng.below(40)} 160 {rng.below(5)}",
      "grade B 50 {50 + rng.below(150)} {rng.below(12)}",
      "roll {10 + step + rng.below(150)} 10 {step}",
    ],
  }

  table.connect()
  for report in 1..=60 {
    if rng.below(4) == 0 {
      from = (report - 1) * step + rng.below(step)
      flaw = Flaw { from, to: from + 1 + rng.below(30), severity: rng.below(14) }
      table.flaws.push(flaw)
      table.send_flaw(flaw)
    }

    word = if report == 60 { "end" } else { "at" }
    loop {
      lines = table.say("{word} {report * step - table.origin}")
      if network is :steady or luck.below(10) > 0 {
        table.hear(lines)
        break
      }

      heard = lines[..2 * luck.below(lines.count(line => line.starts_with("cut ")) + 1)]
      is_after_waste = would_follow_waste(table, heard)
      if is_after_waste and network is :bad_except_after_waste {
        table.hear(lines)
        break
      }

      table.hear(heard)
      if is_after_waste { table.restarts_after_waste.push(table.tickets.size) }
      table.connect()
    }
  }

  table
}

test "a table that keeps reconnecting, but not after waste, gets the cuts of one that never did" {
  var resumed = 0
  for seed in 0..100 {
    steady = run_table(seed, :steady)
    broken = run_table(seed, :bad_except_after_waste)
    expect broken.cuts == steady.cuts
    expect broken.tickets == steady.tickets
    if broken.origin > 0 { resumed += 1 }
  }

  expect resumed > 80
}

// A new roll's first stretch may bet, where the lost roll's couldn't.
test "a table's cuts only differ once it has reconnected straight after waste" {
  var differed = 0
  for seed in 0..100 {
    steady = run_table(seed, :steady)
    broken = run_table(seed, :bad)
    same = broken.restarts_after_waste.first() else steady.tickets.size
    expect broken.cuts.first_items(same) == steady.cuts.first_items(same)
    expect broken.tickets[..same] == steady.tickets[..same]
    if broken.cuts != steady.cuts { differed += 1 }
  }

  expect differed > 0
}
