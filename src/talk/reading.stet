// Takes a client's messages from its frames.
part of talk

fn read_message(edit connection: listener.Connection) -> FromClient {
  loop {
    if take_message(edit connection) is some(message) { return message }
    connection.fill_buffer()
  }
}

// Takes the next message from the input, if all of it has arrived.
fn take_message(edit connection: listener.Connection) -> FromClient? {
  match frames.front(connection.buffered()) {
    :partial => none
    :too_long => fail GoodbyeReason.too_long
    :whole(body) => {
      message = protocol.parse(body) else fail GoodbyeReason.bad_message
      connection.skip(frames.header_size + body.size)
      message
    }
  }
}
