// The folder where named rolls are kept. Each is one file, which every change replaces whole.
import codec
import cores
import file_changes
import io
import ./protocol { Refusal }
import ./record { decode_roll, encode_roll }
import ./roll { Roll }

const max_rolls = 10_000
const suffix = ".roll"

pub type Shelf { folder: io.Folder, lock: io.Lock }

// The folder's rolls, so that a new one is held to the limit without listing them. A file counts
// from before its first save, so that two new rolls can't both take the last place.
shared port RollFiles = FileSet { note, count }
default RollFiles = FileSet {}

type FileSet { files: Set<Text> = Set() }

fn FileSet.note(edit self, file: Str, is_kept: Bool) {
  claim never panics  // A panic here would end the server.

  if is_kept { @files.add(file) } else { @files.swap_remove(file) }
}

fn FileSet.count(self) -> Int { @files.size }

// Fails if the folder is unusable, or another server has it.
pub fn Shelf.open(path: Path) -> Shelf fails io.Error {
  folder = io.Folder.open_or_create(path)
  lock = folder.lock(0s)
  _ = file_changes.remove_temps(path)

  // A full disk will do, since forgetting rolls is the way to make room.
  folder.save(".probe", [], durable: false) catch io.Error { reason: :full, .. } {}
  folder.remove(".probe")

  for file in folder.list_names() {
    if file.ends_with(suffix) { RollFiles.note(file, true) }
  }

  Shelf { folder, lock }
}

// In hex, no name can leave the folder, or meet another on a disk that ignores case.
fn file_of(name: Str) -> Text { codec.hex(name) + suffix }

// It's on disk when this returns. After a failure the file has either the old roll or the new.
pub fn Shelf.save(self, name: Str, roll: Roll) fails Refusal {
  claim if succeeds {
    last io.Folder.save(_, file, contents, _, is_durable) returned _
      and file == file_of(name)
      and contents == encode_roll(roll)
      and is_durable
  }

  @folder.save(file_of(name), encode_roll(roll)) catch e { fail not_saved(e) }
}

pub fn Shelf.add(self, name: Str, roll: Roll) fails Refusal {
  if @look_for(name) { fail Refusal.name_taken }
  if RollFiles.count() >= max_rolls { fail Refusal.too_many_rolls }
  RollFiles.note(file_of(name), true)
  @save(name, roll) catch refusal {
    _ = @look_for(name)
    fail refusal
  }
}

pub fn Shelf.remove(self, name: Str) fails Refusal {
  if not @look_for(name) { fail Refusal.unknown_roll }
  @folder.remove(file_of(name)) catch e {
    refusal = not_saved(e)
    _ = @look_for(name)
    fail refusal
  }

  RollFiles.note(file_of(name), false)
}

// Returns whether the roll is kept, and corrects the count, which a failure leaves in doubt.
fn Shelf.look_for(self, name: Str) -> Bool fails Refusal {
  is_kept = @folder.exists(file_of(name)) catch e { fail not_saved(e) }
  RollFiles.note(file_of(name), is_kept)
  @settle()
  is_kept
}

// What was just read may come from a change that was cut short. This comes before any answer that
// rests on it, so that a power cut can't take the answer back.
fn Shelf.settle(self) fails Refusal {
  @folder.sync() catch e { fail not_saved(e) }
}

pub fn Shelf.load(self, name: Str) -> Roll fails Refusal {
  contents = @folder.read(file_of(name)) catch e {
    fail if e.reason is :missing { Refusal.unknown_roll } else { not_saved(e) }
  }

  @settle()

  // The largest roll takes long enough to hold up other tables' cuts.
  decoded = cores.compute(() => decode_roll(contents)) else fail Refusal.not_saved
  decoded else {
    Log.line("{file_of(name)} is damaged")
    fail Refusal.not_saved
  }
}

fn not_saved(cause: io.Error) -> Refusal {
  Log.line("the data folder failed: {cause}")
  :not_saved
}
