// How many connections the server takes, so that it has file descriptors left for its other work.
import unix { Process }
import server/listener

// 14 are always open: the standard streams, the listener, the data folder's lock, and the runtime's
// own for each thread. A save takes 3 more, and 1 is for a client that's being turned away.
const kept_descriptors = 18

pub data NoRoom { needed: Int, room: Int }

// The listener keeps some file descriptors back, but never as many as half.
NoRoom is Shown {
  fn text(self) -> LogLine {
    enough = @needed + max(@needed, kept_descriptors)
    "this site needs {@needed} connections, but there's room for only {@room}. Raise the hard limit on file descriptors (ulimit -Hn) to {enough}, or if it's that high already, give the server more memory"
  }
}

// Returns the options to listen with, or fails if there isn't room for this many connections.
pub fn fit(options: listener.Options, needed: Int) -> listener.Options {
  var fitted = options, room = options.effective_max_connections()

  // The listener only keeps back a share of the descriptors, which is too few under a low limit.
  if Process.resource_limit(:files) is :ok(limit, _) and limit < room + kept_descriptors {
    room = max(limit - kept_descriptors, 0)
    fitted.max_connections = room
  }

  if room < needed { fail NoRoom { needed, room } }
  fitted
}
