// Which connection has each named roll.
must only panic explicitly

pub shared port Holds = Holders { hold, is_held, is_current, release }
default Holds = Holders {}

// A connection's claim to a roll, which ends with the connection or at the roll's next hold.
pub unique type Hold { pub readonly name: Text, id: Int } cleanup Holds.release(name, id)

type Holders { ids: Map<Text, Int> = Map(), last_id: Int = 0 }

pub fn Hold.new(name: Str) -> Hold { Holds.hold(name) }

// It's false once another connection has taken the roll.
pub fn Hold.is_current(self) -> Bool { Holds.is_current(@name, @id) }

fn Holders.hold(edit self, name: Str) -> Hold {
  @last_id += 1
  @ids[name] = @last_id
  Hold { name, id: @last_id }
}

fn Holders.is_held(self, name: Str) -> Bool { @ids.has(name) }

fn Holders.is_current(self, name: Str, id: Int) -> Bool { @ids.get(name) == id }

fn Holders.release(edit self, name: Str, id: Int) {
  if @is_current(name, id) { @ids.swap_remove(name) }
}
