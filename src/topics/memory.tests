// The largest roll fits in a connection's memory.
import tasks
import /src/cloth { Flaw, max_roll_length }
import /src/desk { Desk, desk_with }
import /src/grades { Grade }
import /src/ledger { Ledger }
import /src/protocol { Standing, format_answer, parse_request }
import /src/roll { Machine, Roll }
import /src/session { Session }
import /src/talk

// No roll has more tickets: one for each centimeter, up to the last, which the roll's end will get.
fn desk_with_most_tickets() -> Desk {
  var ledger = Ledger(
    [Grade { name: "A", shortest: 3000, longest: 6000, max_points: 8, price: 100 }],
    [Flaw { from: 0, to: max_roll_length, severity: 99 }, Flaw { from: 0, to: 1, severity: 99 }],
  )
  for to in 1..max_roll_length { _ = ledger.issue(to) }
  roll = Roll.restore(Machine { gap: 2, lead: 1, step: 1 }, ledger, max_roll_length, false)
    else panic("not a roll")
  var session = Session()
  _ = session.resume(roll, Standing { tickets: 499_999, distance: max_roll_length })
  desk_with(session)
}

test "the roll with the most tickets gets its longest answers within any connection's limits" {
  set_time_limit(120s)
  limits = each(talk.options.limits, talk.saving_options.limits)
  sizes = tasks.isolated(limits: limits, () => {
    var desk = desk_with_most_tickets(), sizes = List<Int>()
    for line in [
      "flaw 0 500000 1000000",
      "extend 2 500000",
      "rescore 1 1000000",
      "at 500000",
      "end 500000",
    ] {
      answer = desk.run(parse_request(line) else panic("a bad line"))
      sizes.push(format_answer(answer).count("\n"))
    }

    sizes
  })

  expect sizes == [500_000, 499_999, 500_000, 1, 3]
}
