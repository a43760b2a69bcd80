// The file in the data folder that has all of the holds. Each save replaces it whole, so a crash
// leaves either the old holds or the new.
import cores
import io
import json { Json }
import server/mailbox
import ./protocol { Hold }

// Long enough for a server that's shutting down to let go of the folder.
const lock_wait = 5s

data Contents { holds: List<Hold> }
Contents is Json { is_saved = true }

// Makes the folder if it's missing, and keeps out other servers, which would save over our holds.
pub fn lock(folder: Path) -> io.Lock {
  io.make_folders(folder)
  io.lock("{folder}/", lock_wait)
}

pub fn read(folder: Path) -> List<Hold> {
  contents = io.read(path_in(folder)) catch io.Error { reason: :missing, .. } { return [] }
  json.decode_strict<Contents>(contents).holds
}

fn path_in(folder: Path) -> Path { "{folder}/holds.json" }

// ## The thread that saves

// `cores.without_blocking` can't stand in for this. Under the limits in package.stet it leaves a
// rename to the caller's thread, where every shutoff would wait.
locked port Thread = cores.Crew<()>

// Each request has all of the holds, and its reply says why they weren't saved.
pub locked port Saves = mailbox.Mailbox<List<Hold>, io.Error?>

pub data NoThread {}

NoThread is Shown {
  fn text(self) -> LogLine { "the system won't start a thread for saving holds" }
}

// Runs the thread until it's canceled. Only main's own task can call this.
pub fn run_thread(folder: Path) {
  with Thread = cores.Crew<()>.new(1) {
    cores.with_threads(
      Thread,
      () => if not Thread.start(()) { fail NoThread {} },
      _ => mailbox.serve(Saves, holds => replace_file(folder, holds)),
    )
  }
}

// Returns once these holds would survive a crash. Other tasks run meanwhile.
pub fn save_on_thread(take holds: List<Hold>) {
  claim if succeeds { mailbox.call<List<Hold>, io.Error?> returned none }

  if mailbox.call(Saves, holds) is some(failure) { fail failure }
}

// A failure is returned, so that it can go back to the other thread as the reply.
fn replace_file(folder: Path, holds: [Hold]) -> io.Error? {
  claim if result is none { io.save returned _ }

  io.save(path_in(folder), json.encode(Contents { holds })) catch e { return e }
  none
}
