// The thread that writes the holds' file. `cores.without_blocking` isn't enough for that: under the
// limits in package.stet it leaves a rename to the caller's thread, where every shutoff would wait.
import cores
import io
import server/mailbox
import ./hold_file
import ./protocol { Hold }

locked port Thread = cores.Crew<()>

// Each request has all of the holds, and its reply says why they weren't saved.
pub locked port Saves = mailbox.Mailbox<List<Hold>, io.Error?>

pub data NoThread {}

NoThread is Shown {
  fn text(self) -> LogLine { "the system won't start a thread for saving holds" }
}

// Runs the thread until it's canceled. Only main's own task can call this.
pub fn run(folder: Path) {
  with Thread = cores.Crew<()>.new(1) {
    cores.with_threads(
      Thread,
      () => if not Thread.start(()) { fail NoThread {} },
      _ => mailbox.serve(Saves, holds => write(folder, holds)),
    )
  }
}

fn write(folder: Path, holds: [Hold]) -> io.Error? {
  claim if result is none { io.save returned _ }

  hold_file.save(folder, holds) catch e { return e }
  none
}

// Returns once these holds would survive a crash. Other tasks run meanwhile.
pub fn save(take holds: List<Hold>) {
  claim if succeeds { mailbox.call<List<Hold>, io.Error?> returned none }

  if mailbox.call(Saves, holds) is some(failure) { fail failure }
}
