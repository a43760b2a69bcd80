// What the server does as it starts. Like the scenes in src/scenarios, which have the other
// subjects, these run the real main on a simulated network, disk and clock.
import json
import net
import server/scenarios { kill, read_file, run_command, set_disk_fault, start, write_file }
import ./clients {
  accept, challenge_in, field, hello, list_holds, position, reading, receive, send, shut_off,
  sign_in, story, token_of,
}
import ./setup { arguments, tokens_file, with_server }

with scenarios

// Returns what the server says as it refuses to start with these arguments.
fn complaint(words: Str) -> Text {
  run = run_command(words)
  expect run.exit_code == 2 and run.stdout == ""
  run.stderr
}

fn complaint_about(tokens: Str, pairs: Str) -> Text {
  write_file("tokens", tokens)
  write_file("pairs.json", pairs)
  complaint(arguments)
}

// ## The tokens and pairs files

test "the server won't start on a pairs file that's missing, or isn't an object" {
  scenarios.run(main, autostart: false, () => {
    write_file("tokens", tokens_file("v1 2, m1 3"))
    if each<Str?>(none, "", "[]", "\{") is some(pairs) { write_file("pairs.json", pairs) }
    expect complaint(arguments).contains("--pairs")
  })
}

test "the server won't start unless each valve has a meter of its own" {
  scenarios.run(main, autostart: false, () => {
    tokens = tokens_file("v 2, w 2, m 3")
    expect complaint_about(tokens, `{"v": "v"}`).contains("has no meter's token")
    expect complaint_about(tokens, `{"m": "v"}`).contains("has no valve's token")
    expect complaint_about(tokens, `{"v": "m", "w": "m"}`).contains("is paired with two valves")
    expect complaint_about(tokens, `{"v": "m"}`).contains("isn't in any pair")
    expect complaint_about(tokens, `{"v": "m", "v": "m"}`).contains("pairs.json")
  })
}

test "the server won't start on an entry that's neither a name nor a meter and a draining time" {
  scenarios.run(main, autostart: false, () => {
    tokens = tokens_file("v1 2, m1 3, v2 2, m2 3")
    times = ["4", "81", "-30", "7.5", "60.0", `"60"`, "null", "18446744073709551676"]
    for entry in times.map(time => "\{\"meter\": \"m1\", \"drain_seconds\": {time}}") + [
      `{"meter": "m1"}`,
      `{"drain_seconds": 60}`,
      `{"meter": "m1", "drain_seconds": 60, "note": null}`,
      `{"meter": "m1", "drain_seconds": 60, "drain_seconds": 5}`,
      `{"meter": null, "drain_seconds": 60}`,
      `{"meter": "m9", "drain_seconds": 60}`,
      `["m1", 60]`,
      "60",
      "null",
    ] {
      said = complaint_about(tokens, "\{\"v2\": \"m2\", \"v1\": {entry}}")
      expect said.contains(if entry.contains("m9") { "m9" } else { "v1" })
      expect not said.contains("v2")
    }

    shared = `{"v1": {"meter": "m1", "drain_seconds": 60}, "v2": "m1"}`
    expect complaint_about(tokens, shared).contains(`"m1" is paired with two valves`)
  })
}

// Spells a name in JSON as many tools do, with an escape for each character that isn't ASCII.
fn in_escapes(name: Str) -> Text {
  name.char_list().map(char => if Int(char) < 128 { "{char}" } else { escape(char) }).join("")
}

fn escape(char: Char) -> Text {
  above = Int(char) - 0x1_0000
  units: List<Int> = if above < 0 {
    [Int(char)]
  } else {
    [0xd800 + above / 1_024, 0xdc00 + above % 1_024]
  }

  units.map(unit => "\\u{unit.hex(4)}").join("")
}

test "the complaint about a bad entry has the valve's whole name, however the file spells it" {
  scenarios.run(main, autostart: false, () => {
    name = each("Küche", "厨房", "стояк-холодной-воды-1", "стояк-холодной-воды-2")
    tokens = "{name} 2 {token_of("v")}\nm1 3 {token_of("m1")}\n"
    spelling = each<Text>(name, in_escapes(name))
    for rest in ["4", `60, "note": 1`] {
      file = "\{\"{spelling}\": \{\"meter\": \"m1\", \"drain_seconds\": {rest}}}"
      expect complaint_about(tokens, file).contains(name)
    }
  })
}

test "a valve is the same one whether a file spells its name in UTF-8 or in escapes" {
  with_server(() => {
    kill()
    write_file("tokens", "{tokens_file("ann 1, m1 3")}Küche 2 {token_of("v1")}\n")
    write_file("pairs.json", `{"K\u00fcche": "m1"}`)
    start([])
    sign_in(["ann", "m1"])
    expect field(send("v1", hello("v1"))[0], "name") == "Küche"

    expect story(send("ann", shut_off("Küche"))) == "started, commanded"
    command = challenge_in(receive("v1"), "close")
    expect send("v1", accept(command)) + send("v1", position(command, 1, "closed")) == []
    expect send("m1", reading(challenge_in(receive("m1"), "measure"), "0")) == []
    news = receive("ann")
    expect story(news) == "accepted, measuring, confirmed 0!" and field(news[2], "valve") == "Küche"
  })
}

// Each character of a name, and whether the file has it as an escape.
type Spelling = List<(Char, Bool)> where it.size <= 64

test "whatever is wrong with an entry, and however its name is spelled, the complaint has it" (
  spelling: Spelling,
) {
  // A log always escapes the rest.
  letters = spelling.filter(((char, _)) => not char.is_unsafe_to_print() and char is not '"' | '\\')
  name = "valve " + letters.map(((char, _)) => "{char}").join("")
  written = letters.map(((char, is_escaped)) => if is_escaped { escape(char) } else { "{char}" })
  key = "\"valve {written.join("")}\""
  scenarios.run(main, autostart: false, () => {
    for entry in [
      `{"meter": "m1", "drain_seconds": 81}`,
      `{"meter": "m1"}`,
      `{"meter": "m1", "drain_seconds": 60, "note": 1}`,
      `{"meter": "m1", "drain_seconds": 60, "meter": "m1"}`,
      "60",
      "\"m1\", {json.quote(name)}: \"m1\"",
      `"m1"`,
    ] {
      expect complaint_about(tokens_file("m1 3"), "\{{key}: {entry}}").contains(name)
    }
  })
}

test "the server won't start unless each name is short and has one role" {
  scenarios.run(main, autostart: false, () => {
    two_roles = "v 2 {token_of("a")}\nv 3 {token_of("b")}\n"
    expect complaint_about(two_roles, `{"v": "v"}`).contains("two roles")
    expect complaint_about(tokens_file("ann 4"), "\{}").contains("a role other than")
    expect complaint_about(tokens_file("{"a".repeat(65)} 1"), "\{}").contains("too long")
  })
}

// ## The port

test "the server exits with 1 if another program is listening on its port" {
  with_server(() => {
    kill()
    _other = net.listen("127.0.0.1", 8090)
    run = run_command(arguments)
    expect run.exit_code == 1 and run.stdout == ""
  })
}

// ## The data folder

test "the server won't start without a data folder that it can use, and has to itself" {
  with_server(() => {
    expect complaint(arguments.replace("8090", "8091")).contains("--data")
    kill()
    expect complaint(arguments.replace(" --data data", "")).contains("--data")
    expect complaint(arguments.replace("--data data", "--data tokens")).contains("--data")
    set_disk_fault(each(:full, :error))
    expect complaint(arguments).contains("--data")
  })
}

const cellar_file = `{"holds":[{"valve":"cellar","by":"cy","since":"2020-01-02T03:04:05.678Z"}]}`

test "the server won't start on holds that it can't read, and leaves them as they are" {
  with_server(() => {
    kill()
    damaged = each<Text>("", "\{}", cellar_file[..40], cellar_file.replace("cy", "y".repeat(65)))
    write_file("data/holds.json", damaged)
    expect complaint(arguments).contains("can't be read")
    expect read_file("data/holds.json") == damaged
  })
}

test "the holds in the data folder are listed, and a new folder has none" {
  with_server(() => {
    sign_in(["ann"])
    expect send("ann", list_holds) == [`{"type":"end_of_holds","count":0}`]
    kill()
    write_file("data/holds.json", cellar_file)
    start([])
    sign_in(["bo"])
    expect send("bo", list_holds) == [
      `{"type":"held","valve":"cellar","by":"cy","since":"2020-01-02T03:04:05.678Z"}`,
      `{"type":"end_of_holds","count":1}`,
    ]
  })
}
