// Runs one connection's requests against its session and the shelf of named rolls.
import server/slots
import ./holds { Hold, Holds }
import ./protocol { Answer, Command, Listing, Refusal, Request, Standing }
import ./roll { Machine }
import ./session { Session }
import ./shelf { Shelf }

// It has a hold for as long as the session's roll is a named one.
pub type Desk { shelf: read Shelf?, session: Session = Session(), hold: Hold? = none }

pub fn Desk.new(shelf: read Shelf?) -> Desk { Desk { shelf } }

// After `not_saved` the session may be ahead of the shelf, so the connection has to close.
pub fn Desk.run(edit self, request: Request) -> Answer fails Refusal {
  // A command is run once, unless it never gets its turn, and its answer is the session's.
  claim before Session.run(_, given) {
    not Session.run called and if request is :command(command) { given == command }
  }

  claim if request is :command(_) and succeeds {
    last Session.run returned answer and identical(result, answer)
  }

  claim if request is :command(_) and fails refusal {
    (refusal is :not_saved and old @hold is not none)
      or any Session.run failed reason { reason == refusal }
  }

  // No command for a named roll gets around the save, unless the roll has been taken away.
  claim if request is :command(_) and succeeds and old @hold is not none {
    Shelf.save returned _ or Hold.is_current returned false
  }

  claim if @shelf is none and request is not :command(_) {
    fails refusal and refusal is :not_saving
  }

  // No grade joins those of a refused roll, whatever the reason and whatever lines come between.
  claim if request is :named_roll(_, _) | :command(:roll(_)) and fails refusal {
    refusal.ends_connection or @session.open_grades().is_empty()
  }

  claim if request is not :command(:grade(_)) and old @session.open_grades().is_empty() {
    @session.open_grades().is_empty()
  }

  // A table that has no roll keeps its grades through a refusal, so it can try another name.
  claim if fails refusal and not refusal.ends_connection and old @hold is none {
    @session.grades() == old @session.grades()
  }

  claim if request is :named_roll(_, _) and succeeds {
    @session.has_roll() and @session.roll().ledger.grades == old @session.grades()
  }

  @give_up_taken_roll()
  match request {
    :command(command) => @run_command(command)
    :named_roll(machine, name) => @start(machine, name)
    :resume(name, standing) => @resume(name, standing)
    :tickets(name) => @list(name)
    :forget(name) => @forget(name)
  }
}

fn Desk.give_up_taken_roll(edit self) {
  if @hold is some(hold) and not hold.is_current() {
    @hold = none
    @session = Session()
  }
}

fn Desk.run_command(edit self, command: Command) -> Answer fails Refusal {
  name = copy @hold?.name else return @session.run(command)
  in_turn(name, () => {
    @give_up_taken_roll()  // The turn before may have been a resume.
    @run_and_save(command)
  })
}

fn Desk.run_and_save(edit self, command: Command) -> Answer fails Refusal {
  // A named roll's command has no answer until the roll is saved as the command left it.
  claim if succeeds and old @hold is some(hold) {
    last Shelf.save(_, name, saved) returned _
      and name == hold.name
      and saved == if result is :closed(_, ended) { ended } else { @session.roll() }
  }

  answer = @session.run(command)
  if @hold is some(hold) {
    shelf = @shelf else panic("a roll is held with no shelf")
    if answer is :closed(_, ended) {
      shelf.save(hold.name, ended)
      @hold = none
    } else {
      shelf.save(hold.name, @session.roll())
    }
  }

  answer
}

fn Desk.start(edit self, machine: Machine, name: Str) -> Answer fails Refusal {
  @session.try_roll(session => {
    shelf = @shelf else fail Refusal.not_saving
    answer = session.run(:roll(machine))
    in_turn(name, () => {
      shelf.add(name, session.roll())
      @hold = Hold(name)
    })

    answer
  })
}

fn Desk.resume(edit self, name: Str, standing: Standing) -> Answer fails Refusal {
  shelf = @shelf else fail Refusal.not_saving
  if @session.has_roll() { fail Refusal.roll_running }
  in_turn(name, () => {
    resumption = @session.resume(shelf.load(name), standing)
    if @session.has_roll() { @hold = Hold(name) }
    :resumed(resumption)
  })
}

// This takes no turn, so the office never holds up the roll's table.
fn Desk.list(self, name: Str) -> Answer fails Refusal {
  shelf = @shelf else fail Refusal.not_saving
  roll = shelf.load(name)
  :listed(Listing { tickets: roll.ledger.tickets, totals: roll.totals() })
}

fn Desk.forget(self, name: Str) -> Answer fails Refusal {
  shelf = @shelf else fail Refusal.not_saving
  in_turn(name, () => {
    if Holds.is_held(name) { fail Refusal.roll_running }
    shelf.remove(name)
    :done
  })
}

// Other connections run during a save, so those that act on one roll take turns.
fn in_turn<R>(name: Str, work: fn() -> R fails Refusal) -> R fails Refusal {
  slots.run_when_free(name, () => 1, forever, work) else fail Refusal.not_saved
}
