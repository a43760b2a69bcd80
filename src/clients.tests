// Plays the server's clients in a scene. It makes and reads frames by itself, so that the tests
// check what's on the wire.
import server/scenarios { write_bytes }

pub fn frame(body: Str) -> List<u8> { concat([u32(body.size).be_bytes(), body]) }

// Sends bytes on the named connection, which stays open, and returns the messages that come back.
// If the server closes the connection, the last of them is "closed".
pub fn send_bytes(connection: Str, bytes: [u8]) -> List<Text> {
  reply = write_bytes(connection, bytes, 100ms)
  received = reply.bytes()
  var messages = List<Text>(), at = 0
  while received.be32(at) is some(size) {
    messages.push(received[at + 4..at + 4 + size].utf8_lossy())
    at += 4 + size
  }

  expect at == received.size
  if reply.is_closed() { messages.push("closed") }
  messages
}

pub fn send(connection: Str, message: Str) -> List<Text> { send_bytes(connection, frame(message)) }

pub fn receive(connection: Str) -> List<Text> { send_bytes(connection, []) }

pub fn goodbye(reason: Str) -> List<Text> {
  ["\{\"type\":\"goodbye\",\"reason\":\"{reason}\"}", "closed"]
}

pub fn token_of(name: Str) -> Text { "{name}-0123456789abcdef" }

pub fn hello(name: Str) -> Text { "\{\"type\":\"hello\",\"token\":\"{token_of(name)}\"}" }

// Signs in on the named connection, and returns the messages that follow the welcome.
pub fn sign_in_on(connection: Str, name: Str) -> List<Text> {
  messages = send(connection, hello(name))
  expect messages[0].starts_with("\{\"type\":\"welcome\",\"name\":\"{name}\"")
  copy messages[1..]
}

// Signs in each client on a connection of its own name.
pub fn sign_in(names: [Str]) {
  for name in names { expect sign_in_on(name, name) == [] }
}
