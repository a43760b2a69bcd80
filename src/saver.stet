// The one task that waits for the disk while the server runs, so that no shutoff has to.
import io
import shared_state
import tasks
import ./hold_file
import ./holds { Change }
import ./hub { Shared }
import ./protocol { Hold }

const retry_interval = 1s

// How long a save waits for file descriptors, and how often it looks.
const descriptor_wait = 5s
const descriptor_interval = 10ms

// Saves the holds again as it reads them. That shows that the folder can be used, and makes them
// durable even if the last server was killed partway through a save.
pub fn recover(folder: Path) -> List<Hold> {
  saved = hold_file.read(folder)
  hold_file.save_on_thread(saved)
  saved
}

// Saves all of the changes that are waiting at once, and then has each of them answered. A panic
// here is left to end the server, like one in the timer.
pub fn run() {
  // The valves that the file may be wrong about. A save that fails may still have replaced it, so
  // they stay here, and it's saved again, until one succeeds.
  var in_doubt = Set<Text>()
  loop {
    _ = holds.change_added.wait_until(
      if in_doubt.is_empty() { forever } else { retry_interval },
      () => shared_state.read(Shared, hub => hub.holds.has_changes()),
    )
    if tasks.is_canceled() { return }

    changes = shared_state.change(Shared, (hub, _) => hub.take_changes())
    altering = shared_state.read(Shared, hub => changes.filter(it => hub.holds.is_altered_by(it)))
    for change in altering { in_doubt.add(change.valve) }
    if not in_doubt.is_empty() and save_or_log(changes) { in_doubt.clear() }
    for change in changes {
      is_saved = not in_doubt.has(change.valve)
      shared_state.change(Shared, (hub, tx) => hub.settle(edit tx, change, is_saved))
    }
  }
}

// Saves the holds as these changes would leave them. A failure is only logged if a change was
// waiting on it, or the retries would fill the log.
fn save_or_log(changes: [Change]) -> Bool {
  claim if result { hold_file.save_on_thread returned _ }

  next = shared_state.read(Shared, hub => hub.holds.after(changes))
  save_waiting_for_descriptors(next) catch e {
    if not changes.is_empty() { Log.line("the holds couldn't be saved: {e}") }
    return false
  }

  true
}

// A client that's being turned away has a descriptor for a moment, and the listener doesn't stop a
// crowd of them from taking those that are kept for saving.
fn save_waiting_for_descriptors(holds: [Hold]) {
  deadline = Clock.monotonic() + descriptor_wait
  loop {
    hold_file.save_on_thread(copy holds) catch io.Error(e) {
      if e.reason is not :too_many or Clock.monotonic() >= deadline { fail e }
      if tasks.sleep(descriptor_interval) is not :woke { fail e }
      continue
    }

    return
  }
}
