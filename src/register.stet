// What connections share about the named rolls: which connection has each.
must only panic explicitly

shared port Register = Entries { hold, is_current, release }
default Register = Entries {}

// A connection's claim to a roll, which ends with the connection or at the roll's next hold.
pub unique type Hold { pub readonly name: Text, id: Int } cleanup Register.release(name, id)

type Entries { holders: Map<Text, Int> = Map(), last_id: Int = 0 }

pub fn Hold.new(name: Str) -> Hold { Register.hold(name) }

// It's false once another connection has taken the roll.
pub fn Hold.is_current(self) -> Bool { Register.is_current(@name, @id) }

fn Entries.hold(edit self, name: Str) -> Hold {
  @last_id += 1
  @holders[name] = @last_id
  Hold { name, id: @last_id }
}

fn Entries.is_current(self, name: Str, id: Int) -> Bool { @holders.get(name) == id }

fn Entries.release(edit self, name: Str, id: Int) {
  if @is_current(name, id) { @holders.swap_remove(name) }
}
