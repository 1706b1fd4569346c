// What connections share about the named rolls: which connection has each, and how many are kept.
must only panic explicitly

pub shared port Register = Entries { hold, is_held, is_current, release, note_file, file_count }
default Register = Entries {}

// A connection's claim to a roll, which ends with the connection or at the roll's next hold.
pub unique type Hold { pub readonly name: Text, id: Int } cleanup Register.release(name, id)

type Entries { holders: Map<Text, Int> = Map(), last_id: Int = 0, files: Set<Text> = Set() }

pub fn Hold.new(name: Str) -> Hold { Register.hold(name) }

// It's false once another connection has taken the roll.
pub fn Hold.is_current(self) -> Bool { Register.is_current(@name, @id) }

fn Entries.hold(edit self, name: Str) -> Hold {
  @last_id += 1
  @holders[name] = @last_id
  Hold { name, id: @last_id }
}

fn Entries.is_held(self, name: Str) -> Bool { @holders.has(name) }

fn Entries.is_current(self, name: Str, id: Int) -> Bool { @holders.get(name) == id }

fn Entries.release(edit self, name: Str, id: Int) {
  if @is_current(name, id) { @holders.swap_remove(name) }
}

// A file counts from before its first save, so that two new rolls can't both take the last place.
fn Entries.note_file(edit self, file: Str, is_kept: Bool) {
  if is_kept { @files.add(file) } else { @files.swap_remove(file) }
}

fn Entries.file_count(self) -> Int { @files.size }
