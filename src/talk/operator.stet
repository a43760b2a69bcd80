// Serves an operator, with one task for her commands and another for her news.
part of talk

// How much of a shutdown an operator has to read the news that she's owed.
const catch_up_time = 3400ms

type Ending = goodbye(GoodbyeReason) | other(listener.EndReason)

// Commands and news each have a task, so that a command never waits for the news to be read. If the
// commands end first, the connection lasts until their replies have been sent.
fn serve_operator(edit connection: listener.Connection, operator: Session) {
  socket = connection.socket
  (ending, _) = tasks.all(
    () => {
      why = read_commands(edit connection, operator)
      shared_state.change(Shared, (hub, tx) => hub.sessions.finish(edit tx, operator.id))
      why
    },
    () => with_time_to_finish(() => send_news(socket, operator.id)),
  )

  match ending {
    :goodbye(reason) => fail reason
    :other(reason) => fail reason
  }
}

fn read_commands(edit connection: listener.Connection, operator: Session) -> Ending {
  connection.idle_timeout = forever
  {
    // The news needs its turns too, or a flood of commands would put even a fast reader behind.
    while tasks.yield_now() {
      connection.mark_idle()
      message = read_message(edit connection)
      shared_state.change(Shared, (hub, tx) => hub.receive(edit tx, operator, message))
    }

    Ending.other(:draining)  // If it was the news that ended, its own failure is reported.
  } catch failure {
    match failure {
      GoodbyeReason(reason) => :goodbye(reason)
      listener.EndReason(reason) => :other(reason)
    }
  }
}

fn send_news(socket: net.ConnId, id: SessionId) {
  while sessions.news_for(id).wait_until(() => has_news(id)) {
    outgoing = shared_state.change(Shared, (hub, _) => hub.sessions.take_messages(id))
    if outgoing.is_empty() { return }
    bytes = outgoing.flat_map(message => message.frame())
    written = tasks.idle_write_timeout(options.write_timeout, () => Net.write(socket, bytes))
    if written is not :sent { fail listener.EndReason.aborted }
  }
}

// A shutdown cancels a connection that's between commands at once, even if it's behind on its news.
fn with_time_to_finish<E>(work: fn() fails E) fails E {
  tasks.uncanceled(forever, () => tasks.cancel_when(work, () => {
    _ = Signal.wait_for_term()
    _ = tasks.sleep(catch_up_time)
  }))
}
