// Serves a valve or a meter, with one task that both sends and reads.
part of talk

fn serve_device(edit connection: listener.Connection, device: Session) {
  // A device can sign in as often as it likes, so its old connections mustn't keep their places
  // while they wait for it to read. Being replaced cuts short any wait, and its goodbye has none.
  tasks.cancel_when(
    () => take_turns(edit connection, device),
    () => _ = sessions.replacement_of(device.id).wait_until(() => is_replaced(device.id)),
  ) catch failure {
    connection.write_timeout = 0s
    if is_replaced(device.id) { fail GoodbyeReason.replaced }
    fail failure
  }
}

fn is_replaced(id: SessionId) -> Bool {
  shared_state.read(Shared, hub => hub.sessions.is_replaced(id))
}

// Sends the device what it's owed, and then hears one message. A device only answers what it's
// sent, so one that doesn't read can wait to be heard.
fn take_turns(edit connection: listener.Connection, device: Session) {
  id = device.id
  loop {
    outgoing = shared_state.change(Shared, (hub, _) => hub.sessions.take_messages(id))
    for message in outgoing { connection.send(message.frame()) }

    connection.mark_idle()  // A shutdown doesn't wait for a connection that is between messages.
    if hear_device(edit connection, device) { continue }
    if listener.is_draining() { fail listener.EndReason.draining }

    // A device may only listen for months. TCP keepalive drops a dead one.
    _ = connection.wait_for_more_input_or(sessions.news_for(id), forever, () => has_news(id))
  }
}

// Returns false if no whole message has arrived. If the device is to be cut off for this one, its
// shutoff hears of that now, since the goodbye may take a while.
fn hear_device(edit connection: listener.Connection, device: Session) -> Bool fails GoodbyeReason {
  claim fails == (Hub.cut_off(device: device) called)

  {
    message = take_message(edit connection) else return false
    shared_state.change(Shared, (hub, tx) => hub.receive(edit tx, device, message))
    true
  } catch reason {
    shared_state.change(Shared, (hub, tx) => hub.cut_off(edit tx, device))
    fail reason
  }
}
