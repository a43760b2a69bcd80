// The file in the data folder that has all of the holds. Each save replaces it whole, so a crash
// leaves either the old holds or the new.
import io
import json { Json }
import ./protocol { Hold }

// Long enough for a server that's shutting down to let go of the folder.
const lock_wait = 5s

data Contents { holds: List<Hold> }
Contents is Json { is_saved = true }

// Makes the folder if it's missing, and keeps out other servers, which would save over our holds.
pub fn lock(folder: Path) -> io.Lock {
  io.make_folders(folder)
  io.lock("{folder}/", lock_wait)
}

pub fn read(folder: Path) -> List<Hold> {
  contents = io.read(path_in(folder)) catch io.Error { reason: :missing, .. } { return [] }
  json.decode_strict<Contents>(contents).holds
}

pub fn save(folder: Path, holds: [Hold]) {
  io.save(path_in(folder), json.encode(Contents { holds }))
}

fn path_in(folder: Path) -> Path { "{folder}/holds.json" }
