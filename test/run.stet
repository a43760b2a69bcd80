// Tries the built server on real sockets, at the largest site that this machine can hold, up to
// 10,000 valves. One operator shuts them all off at once. 200 of them answer, half with a meter
// that shows zero, and the rest aren't connected.
//
// It runs in an empty folder, with the program's path in PROGRAM and a free port in PORT.
import exec
import io
import json
import net
import settings
import tasks
import server/listener

const max_valves = 10_000
const connected_count = 200

fn token_of(name: Str) -> Text { "{name}-0123456789abcdef" }

fn save_site(valves: Int) {
  var tokens = "ann 1 {token_of("ann")}\n", meters = Map<Text, Text>()
  for i in 0..valves {
    tokens.add("v{i} 2 {token_of("v{i}")}\nm{i} 3 {token_of("m{i}")}\n")
    meters["v{i}"] = "m{i}"
  }

  io.save("tokens", tokens)
  io.save("pairs.json", json.encode(meters))
}

// `members` is what follows the type in the message's JSON.
fn frame(kind: Str, members: Str) -> List<u8> {
  body = "\{\"type\":\"{kind}\",{members}}"
  concat([u32(body.size).be_bytes(), body])
}

fn receive(edit connection: listener.Connection) -> Text {
  size = connection.read_exact(4).be32(0) else panic("four bytes were read")
  connection.read_exact(size).utf8_lossy()
}

fn field(message: Str, name: Str) -> Text { json.parse(message).at(name).text() }

fn receive_echo(edit connection: listener.Connection) -> Text {
  "\"challenge\":\"{field(receive(edit connection), "challenge")}\""
}

fn play_valve(edit connection: listener.Connection) {
  echo = receive_echo(edit connection)
  connection.send(frame("accept", echo))
  connection.send(frame("position", "{echo},\"sequence\":1,\"position\":\"closed\""))
}

// A meter answers once, so one that shows flow then goes quiet.
fn play_meter(edit connection: listener.Connection, flow: Int) {
  echo = receive_echo(edit connection)
  connection.send(frame("reading", "{echo},\"flow\":{flow}"))
}

fn play_operator(edit connection: listener.Connection, valve_count: Int) {
  requests = List.filled_by(valve_count, i => frame("shut_off", "\"valve\":\"v{i}\""))
  connection.send_while_reading(requests.flat_map(request => request), 16 << 20)

  var outcomes = Map<Text, Text>()
  while outcomes.size < valve_count {
    message = receive(edit connection)
    if field(message, "type") == "status" and json.parse(message).at("final").bool() {
      outcomes[field(message, "valve")] = field(message, "state")
    }
  }

  for i in 0..valve_count {
    expected = if i >= connected_count {
      "valve_silent"
    } else if i % 2 == 0 {
      "confirmed"
    } else {
      "meter_silent"
    }

    if outcomes.get("v{i}") != expected { panic("v{i} should have ended as {expected}") }
  }
}

fn play(
  port: net.Port,
  name: Str,
  act: fn(edit listener.Connection) fails listener.EndReason | json.Error,
) {
  socket = net.connect("127.0.0.1", port)
  var connection = listener.wrap_outgoing(socket.id(), 30s)
  connection.send(frame("hello", "\"token\":\"{token_of(name)}\""))
  if field(receive(edit connection), "type") != "welcome" { panic("{name} wasn't welcome") }
  act(edit connection)
  connection.flush()
}

fn start_server(port: net.Port) -> exec.Child {
  program = Env.get("PROGRAM") else panic("PROGRAM isn't set")
  command = exec.any_program(program, [
    "--listen",
    "127.0.0.1:{port}",
    "--tokens",
    "tokens",
    "--pairs",
    "pairs.json",
    "--data",
    "data",
  ])
  :started(server) =
    exec.start(command, exec.Start { output: :pipe }) else panic("the server didn't start")
  server
}

fn main() {
  port = settings.port("PORT") else panic("PORT isn't set")

  save_site(max_valves + 1)
  oversized = start_server(port)
  if tasks.limit_waits(30s, () => Exec.wait(oversized)) is not :exited(2) {
    panic("one valve too many wasn't refused")
  }

  // The server inherits this script's limits.
  room = listener.Options { files_per_connection: 0 }.effective_max_connections()
  valve_count = min(max_valves, (room - 16) / 2)
  save_site(valve_count)
  server = start_server(port)
  if Exec.stream(server, :output)?.next() is none { panic("the server didn't start") }

  _ = tasks.all(
    () => play(port, "ann", operator => play_operator(edit operator, valve_count)),
    () => tasks.map_index(
      connected_count,
      i => play(port, "v{i}", valve => play_valve(edit valve)),
    ),
    () => tasks.map_index(
      connected_count,
      i => play(port, "m{i}", meter => play_meter(edit meter, i % 2)),
    ),
  )

  if exec.stop(server, :term, 10s) is not :exited(0) { panic("the server didn't stop cleanly") }
}
