// How a connection ends. It's always by a failure, of one of two types:
// - A GoodbyeReason, if the client is at fault or has been dismissed. `handle_connection` catches
//   that, and calls `hang_up`.
// - A listener.EndReason, if the socket closed or broke, a timeout or limit ran out, or the server
//   is shutting down. The listener catches that, and calls `on_end`.
part of talk

fn hang_up(edit connection: listener.Connection, reason: GoodbyeReason) {
  connection.send(protocol.goodbye(reason).frame())
  connection.flush()
  connection.mark_idle()

  // If this returned, the listener would keep the client's place for as long as 8 s while it went
  // on sending, and a crowd of such clients would shut the operators out.
  fail listener.EndReason.closed
}

// This is also called after `hang_up`, and for a client that there's no room for.
pub fn on_end(socket: net.Conn, end: listener.EndReason) {
  if goodbye_for(end) is some(reason) { _ = Net.write(socket, protocol.goodbye(reason).frame()) }
}

table goodbye_for(end: listener.EndReason) -> GoodbyeReason? {
  :full                              => :try_later
  :idle                              => :too_slow
  :draining                          => :shutting_down
  :too_long                          => :too_long
  :stopped(_) or :closed or :aborted => none
}
