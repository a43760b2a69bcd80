// Serves an operator, with one task for her commands and another for her news.
part of talk

// A shutdown gives her this long to read the news that she's owed, and then says goodbye.
const catch_up_time = shutdown_time - last_message_time

// A command never waits for the news to be read. If the commands end first, the connection lasts
// until their replies have been sent. If the news fails, that cancels the commands, and it's the
// news's failure that ends the connection.
fn serve_operator(edit connection: listener.Connection, operator: Session) {
  socket = connection.socket
  (commands_failure, _) = tasks.all(
    () => {
      failure = failure_of(() => read_commands(edit connection, operator))
      shared_state.change(Shared, (hub, tx) => hub.sessions.finish(edit tx, operator.id))
      failure
    },
    () => with_time_to_catch_up(() => send_news(socket, operator.id)),
  )

  if commands_failure is some(failure) { fail failure }

  // The commands were canceled, and not by the news, so the server is shutting down.
  fail listener.EndReason.draining
}

fn failure_of<E>(work: fn() fails E) -> E? {
  work() catch failure { return failure }
  none
}

// Only returns if it's canceled.
fn read_commands(edit connection: listener.Connection, operator: Session) {
  connection.idle_timeout = forever

  // The news needs its turns too, or a flood of commands would put even a fast reader behind.
  while tasks.yield_now() {
    connection.mark_idle()
    message = read_message(edit connection)
    shared_state.change(Shared, (hub, tx) => hub.receive(edit tx, operator, message))
  }
}

fn send_news(socket: net.ConnId, id: SessionId) {
  while sessions.news_for(id).wait_until(() => has_news(id)) {
    if shared_state.read(Shared, hub => hub.sessions.is_finished(id)) { return }
    outgoing = shared_state.change(Shared, (hub, _) => hub.sessions.take_messages(id))
    bytes = outgoing.flat_map(message => message.frame())
    written = tasks.idle_write_timeout(options.write_timeout, () => Net.write(socket, bytes))
    if written is not :sent { fail listener.EndReason.aborted }
  }
}

// A shutdown cancels a connection that's between commands at once, even if it's behind on its news.
fn with_time_to_catch_up<E>(work: fn() fails E) fails E {
  tasks.uncanceled(forever, () => tasks.cancel_when(work, () => {
    _ = Signal.wait_for_term()
    _ = tasks.sleep(catch_up_time)
  }))
}
