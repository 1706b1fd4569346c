// The folder where named rolls are kept. Each is one file, which every change replaces whole.
import codec
import cores
import file_changes
import io
import ./protocol { Refusal }
import ./record { decode_roll, encode_roll }
import ./roll { Roll }

const suffix = ".roll"

pub type Shelf { folder: io.Folder, lock: io.Lock }

// Fails if the folder is unusable, or another server has it.
pub fn Shelf.open(path: Path) -> Shelf fails io.Error {
  folder = io.Folder.open_or_create(path)
  lock = folder.lock(0s)
  _ = file_changes.remove_temps(path)

  // A full disk will do, since forgetting rolls is the way to make room.
  folder.save(".probe", [], durable: false) catch io.Error { reason: :full, .. } {}
  folder.remove(".probe")
  Shelf { folder, lock }
}

// In hex, no name can leave the folder, or meet another on a disk that ignores case.
fn file_of(name: Str) -> Text { codec.hex(name) + suffix }

// It's on disk when this returns. After a failure the file has either the old roll or the new.
pub fn Shelf.save(self, name: Str, roll: Roll) fails Refusal {
  @folder.save(file_of(name), encode_roll(roll)) catch e { fail not_saved(e) }
}

pub fn Shelf.has(self, name: Str) -> Bool fails Refusal {
  @folder.exists(file_of(name)) catch e { fail not_saved(e) }
}

pub fn Shelf.load(self, name: Str) -> Roll fails Refusal {
  contents = @folder.read(file_of(name)) catch e {
    fail if e.reason is :missing { Refusal.unknown_roll } else { not_saved(e) }
  }

  // The save that wrote this may have been cut short, and a power cut could still undo it.
  @folder.sync() catch e { fail not_saved(e) }

  // The largest roll takes long enough to hold up other tables' cuts.
  decoded = cores.compute(() => decode_roll(contents)) else fail Refusal.not_saved
  decoded else {
    Log.line("{file_of(name)} is damaged")
    fail Refusal.not_saved
  }
}

fn not_saved(cause: io.Error) -> Refusal {
  Log.line("the data folder failed: {cause}")
  :not_saved
}
