// Runs one connection's requests against its session and the shelf of named rolls.
import server/slots
import ./protocol { Answer, Command, Listing, Refusal, Request }
import ./roll { Machine }
import ./session { Session }
import ./shelf { Shelf }

// `name` is that of the session's roll, if it has one.
pub type Desk { shelf: read Shelf?, session: Session = Session(), name: Text? = none }

pub fn Desk.new(shelf: read Shelf?) -> Desk { Desk { shelf } }

// After `not_saved` the session may be ahead of the shelf, so the connection has to close.
pub fn Desk.run(edit self, request: Request) -> Answer fails Refusal {
  match request {
    :command(command) => @run_command(command)
    :named_roll(machine, name) => @start(machine, name)
    :tickets(name) => @list(name)
  }
}

fn Desk.run_command(edit self, command: Command) -> Answer fails Refusal {
  name = copy @name else return @session.run(command)
  shelf = @shelf else fail Refusal.not_saving
  in_turn(name, () => {
    answer = @session.run(command)
    if answer is :closed(_, ended) {
      shelf.save(name, ended)
      @name = none
    } else {
      shelf.save(name, @session.roll())
    }

    answer
  })
}

fn Desk.start(edit self, machine: Machine, name: Str) -> Answer fails Refusal {
  shelf = @shelf else fail Refusal.not_saving
  var started = copy @session
  answer = started.run(:roll(machine))
  in_turn(name, () => {
    if shelf.has(name) { fail Refusal.name_taken }
    shelf.save(name, started.roll())
    @name = name
  })

  @session = started
  answer
}

// This takes no turn, so the office never holds up the roll's table.
fn Desk.list(self, name: Str) -> Answer fails Refusal {
  shelf = @shelf else fail Refusal.not_saving
  roll = shelf.load(name)
  :listed(Listing { tickets: roll.ledger.tickets, totals: roll.totals() })
}

// Other connections run during a save, so those that act on one roll take turns.
fn in_turn<R>(name: Str, work: fn() -> R fails Refusal) -> R fails Refusal {
  slots.run_when_free(name, () => 1, forever, work) else fail Refusal.not_saved
}
