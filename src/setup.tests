// The server's arguments and files in a scene, and the ways to start it.
import fake_net { Network }
import json
import server/scenarios { close, start, write_file }
import ./clients { sign_in, token_of }
import ./main

pub const arguments = "--listen 127.0.0.1:8090 --tokens tokens --pairs pairs.json --data data"
pub const members = "ann 1, bo 1, riser 2, riser-meter 3, garden 2, garden-meter 3"
const pairs = `{"riser": "riser-meter", "garden": "garden-meter"}`

// Gives a token to each name and role in a list like `members`.
pub fn tokens_file(list: Str) -> Text {
  list.split_text(", ").map(member => "{member} {token_of(member.cut(' ').0)}\n").join("")
}

// From the server's next start, the riser has this draining time. The garden keeps its plain name.
pub fn set_draining_time(seconds: Int) {
  entry = "\{\"meter\": \"riser-meter\", \"drain_seconds\": {seconds}}"
  write_file("pairs.json", pairs.replace(`"riser-meter"`, entry))
}

pub fn with_server(scenario: fn()) {
  scenarios.run(
    main.main,
    settings: arguments.words().list(),
    files: [("tokens", tokens_file(members)), ("pairs.json", pairs)],
    scenario,
  )
}

// Starts the server again once it has ended, and signs ann back in.
pub fn start_again() {
  start([])
  close("ann")
  sign_in(["ann"])
}

// Starts the server again once it has ended, with these valves and a meter for each.
pub fn start_with_valves(valves: [Text]) {
  devices = valves.map(valve => "{valve} 2, {valve}-meter 3")
  write_file("tokens", tokens_file("ann 1, bo 1, {devices.join(", ")}"))
  write_file("pairs.json", json.encode(Map.of(valves, valve => (valve, "{valve}-meter"))))
  start([])
}

// How many connections the server has open.
pub fn places_taken() -> Int { Network.open(1) }
