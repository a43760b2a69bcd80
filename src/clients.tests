// Plays the server's clients in a scene. It makes and reads frames by itself, so that the tests
// check what's on the wire.
import fake_net
import json
import net
import server/listener
import server/scenarios { close, wait, write_bytes }

pub const ping = `{"type":"ping"}`
pub const pong = `{"type":"pong"}`

pub fn frame(body: Str) -> List<u8> { concat([u32(body.size).be_bytes(), body]) }

// Sends bytes on the named connection, which stays open, and returns the messages that come back.
// If the server closes the connection, the last of them is "closed".
pub fn send_bytes(connection: Str, bytes: [u8]) -> List<Text> {
  reply = write_bytes(connection, bytes, 100ms)
  received = reply.bytes()
  var messages = List<Text>(), at = 0
  while received.be32(at) is some(size) {
    messages.push(received[at + 4..at + 4 + size].utf8_lossy())
    at += 4 + size
  }

  expect at == received.size
  if reply.is_closed() { messages.push("closed") }
  messages
}

pub fn send(connection: Str, message: Str) -> List<Text> { send_bytes(connection, frame(message)) }

pub fn receive(connection: Str) -> List<Text> { send_bytes(connection, []) }

// Sends a message on a new connection from this address. Named connections are always local.
pub fn first_reply_at(address: Str, message: Str) -> Text {
  fake_net.at(address)
  socket = net.connect("127.0.0.1", 8090)
  var connection = listener.wrap_outgoing(socket.id(), 1s)
  connection.send(frame(message))
  read_message(edit connection)
}

fn read_message(edit connection: listener.Connection) -> Text {
  size = connection.read_exact(4).be32(0) else panic("four bytes were read")
  connection.read_exact(size).utf8_lossy()
}

pub fn goodbye(reason: Str) -> List<Text> {
  ["\{\"type\":\"goodbye\",\"reason\":\"{reason}\"}", "closed"]
}

pub fn token_of(name: Str) -> Text { "{name}-0123456789abcdef" }

pub fn hello_with(token: Str) -> Text { "\{\"type\":\"hello\",\"token\":\"{token}\"}" }

pub fn hello(name: Str) -> Text { hello_with(token_of(name)) }

// Signs in on the named connection, and returns the messages that follow the welcome.
pub fn sign_in_on(connection: Str, name: Str) -> List<Text> {
  messages = send(connection, hello(name))
  expect messages[0].starts_with("\{\"type\":\"welcome\",\"name\":\"{name}\"")
  copy messages[1..]
}

// Signs in each client on a connection of its own name.
pub fn sign_in(names: [Str]) {
  for name in names { expect sign_in_on(name, name) == [] }
}

pub fn field(message: Str, name: Str) -> Text { json.parse(message).at(name).text() }

pub fn of_type(messages: [Text], kind: Str) -> List<Text> {
  messages.filter(message => message != "closed" and field(message, "type") == kind)
}

// A client that reads only when it's told to. The simulated network holds 64 KB for it.
pub type SlowClient { socket: net.Conn, connection: listener.Connection }

pub fn SlowClient.new(name: Str) -> SlowClient {
  socket = net.connect("127.0.0.1", 8090)
  connection = listener.wrap_outgoing(socket.id(), 1s)
  var client = SlowClient { socket, connection }
  client.send([hello(name)])
  expect story(client.read(1)) == "welcome"
  client
}

pub fn SlowClient.send(self, messages: [Text]) {
  @socket.add(messages.flat_map(message => frame(message)))
  wait(10ms)
}

// Sends a message, and at once closes only the sending side.
pub fn SlowClient.send_last(self, message: Str) {
  @socket.add(frame(message))
  Net.shutdown(@socket)
}

pub fn SlowClient.read(edit self, count: Size) -> List<Text> {
  List.filled_by(count, _ => read_message(edit @connection))
}

// ## Operators

pub fn shut_off(valve: Str) -> Text { "\{\"type\":\"shut_off\",\"valve\":{json.quote(valve)}}" }

pub fn watch(valve: Str) -> Text { "\{\"type\":\"watch\",\"valve\":{json.quote(valve)}}" }

pub fn keep_off(valve: Str) -> Text { "\{\"type\":\"keep_off\",\"valve\":{json.quote(valve)}}" }

pub fn release(valve: Str) -> Text { "\{\"type\":\"release\",\"valve\":{json.quote(valve)}}" }

pub const list_holds = `{"type":"holds"}`

// Sums up an operator's messages, as in "started, commanded, measuring 40, confirmed 0!". A status
// is its state, any flow, and a ! if it's final.
pub fn story(messages: [Text]) -> Text { messages.map(message => summary(message)).join(", ") }

fn summary(message: Str) -> Text {
  doc = json.parse(message)
  match doc.at("type").text() {
    "status" => {
      flow = doc.at("flow").opt_int().map(number => " {number}") else ""
      "{doc.at("state").text()}{flow}{if doc.at("final").bool() { "!" } else { "" }}"
    }
    "rejected" => doc.at("reason").text()
    "held" => "held {doc.at("valve").text()} by {doc.at("by").text()}"
    "released" => "released {doc.at("valve").text()} by {doc.at("by").text()}"
    "end_of_holds" => "end_of_holds {doc.at("count").int()}"
    other => other
  }
}

// ## Devices

// Returns the challenge in the only message, which has to be of this type.
pub fn challenge_in(messages: [Text], kind: Str) -> Text {
  expect messages.size == 1 and field(messages[0], "type") == kind
  field(messages[0], "challenge")
}

fn echo(kind: Str, challenge: Str, rest: Str = "") -> Text {
  "\{\"type\":\"{kind}\",\"challenge\":\"{challenge}\"{rest}}"
}

pub fn accept(challenge: Str) -> Text { echo("accept", challenge) }

pub fn refuse(challenge: Str, reason: Str) -> Text {
  echo("refuse", challenge, ",\"reason\":{json.quote(reason)}")
}

pub fn position(challenge: Str, sequence: Int, reads: Str) -> Text {
  echo("position", challenge, ",\"sequence\":{sequence},\"position\":\"{reads}\"")
}

pub fn reading(challenge: Str, flow: Str) -> Text { echo("reading", challenge, ",\"flow\":{flow}") }

// The ways to be cut off for what you send. A valve may have meant any of them to say it's open.
pub table Offense | reason: Str {
  odd_position    | "bad_message"
  extra_field     | "bad_message"
  long_frame      | "too_long"
  wrong_role      | "not_allowed"
  second_hello    | "not_allowed"
}

// Has a device offend on the connection of its own name. Returns what came before its goodbye.
pub fn offend(device: Str, offense: Offense, challenge: Str) -> List<Text> {
  report = position(challenge, 99, "open")
  messages = send(device, match offense {
    :odd_position => position(challenge, 99, "opening")
    :extra_field => report.replace("}", `,"fault":7}`)
    :long_frame => report.pad_end(5_000)
    :wrong_role => shut_off("garden")
    :second_hello => hello(device)
  })

  expect messages.last_items(2) == goodbye(offense.reason)
  close(device)
  copy messages[..messages.size - 2]
}

pub fn ignored(challenge: Str) -> List<Text> { [echo("ignored", challenge)] }
