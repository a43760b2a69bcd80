// These tests run the real main on a simulated network and clock.
import json
import tasks
import time
import server/scenarios {
  checkpoint, close, kill, move_clock, power_loss, read_file, run_command, send_sigterm,
  set_disk_fault, start, wait, write_file,
}
import ./clients {
  accept, challenge_in, field, frame, goodbye, ignored, keep_off, list_holds, of_type, position,
  reading, receive, refuse, release, send, send_bytes, shut_off, sign_in, sign_in_on, story,
  token_of, watch,
}
import ./setup { arguments, start_again, start_with_valves, tokens_file, with_server }
import ./steps {
  close_riser, command_at, hold_riser, refuse_bo, wait_until, with_confirmed_hold, with_riser,
}

with scenarios

// ## Starting

// Returns what the server says as it refuses to start with these arguments.
fn complaint(words: Str) -> Text {
  run = run_command(words)
  expect run.exit_code == 2 and run.stdout == ""
  run.stderr
}

fn complaint_about(tokens: Str, pairs: Str) -> Text {
  write_file("tokens", tokens)
  write_file("pairs.json", pairs)
  complaint(arguments)
}

test "the server won't start unless each valve has a meter of its own" {
  scenarios.run(main, autostart: false, () => {
    tokens = tokens_file("v 2, w 2, m 3")
    expect complaint_about(tokens, `{"v": "v"}`).contains("has no meter's token")
    expect complaint_about(tokens, `{"m": "v"}`).contains("has no valve's token")
    expect complaint_about(tokens, `{"v": "m", "w": "m"}`).contains("is paired with two valves")
    expect complaint_about(tokens, `{"v": "m"}`).contains("isn't in any pair")
    expect complaint_about(tokens, `{"v": "m", "v": "m"}`).contains("pairs.json")
  })
}

test "the server won't start on an entry that's neither a name nor a meter and a draining time" {
  scenarios.run(main, autostart: false, () => {
    tokens = tokens_file("v1 2, m1 3, v2 2, m2 3")
    times = ["4", "81", "-30", "7.5", "60.0", `"60"`, "null", "18446744073709551676"]
    for entry in times.map(time => "\{\"meter\": \"m1\", \"drain_seconds\": {time}}") + [
      `{"meter": "m1"}`,
      `{"drain_seconds": 60}`,
      `{"meter": "m1", "drain_seconds": 60, "note": null}`,
      `{"meter": "m1", "drain_seconds": 60, "drain_seconds": 5}`,
      `{"meter": null, "drain_seconds": 60}`,
      `{"meter": "m9", "drain_seconds": 60}`,
      `["m1", 60]`,
      "60",
      "null",
    ] {
      said = complaint_about(tokens, "\{\"v2\": \"m2\", \"v1\": {entry}}")
      expect said.contains(if entry.contains("m9") { "m9" } else { "v1" })
      expect not said.contains("v2")
    }

    shared = `{"v1": {"meter": "m1", "drain_seconds": 60}, "v2": "m1"}`
    expect complaint_about(tokens, shared).contains(`"m1" is paired with two valves`)
  })
}

// Spells a name in JSON as many tools do, with an escape for each character that isn't ASCII.
fn in_escapes(name: Str) -> Text {
  name.char_list().map(char => if Int(char) < 128 { "{char}" } else { escape(char) }).join("")
}

fn escape(char: Char) -> Text {
  above = Int(char) - 0x1_0000
  units: List<Int> = if above < 0 {
    [Int(char)]
  } else {
    [0xd800 + above / 1_024, 0xdc00 + above % 1_024]
  }

  units.map(unit => "\\u{unit.hex(4)}").join("")
}

test "the complaint about a bad entry has the valve's whole name, however the file spells it" {
  scenarios.run(main, autostart: false, () => {
    name = each("Küche", "厨房", "стояк-холодной-воды-1", "стояк-холодной-воды-2")
    tokens = "{name} 2 {token_of("v")}\nm1 3 {token_of("m1")}\n"
    spelling = each<Text>(name, in_escapes(name))
    for rest in ["4", `60, "note": 1`] {
      file = "\{\"{spelling}\": \{\"meter\": \"m1\", \"drain_seconds\": {rest}}}"
      expect complaint_about(tokens, file).contains(name)
    }
  })
}

// Each character of a name, and whether the file has it as an escape.
type Spelling = List<(Char, Bool)> where it.size <= 64

test "whatever is wrong with an entry, and however its name is spelled, the complaint has it" (
  spelling: Spelling,
) {
  // A log always escapes the rest.
  letters = spelling.filter(((char, _)) => not char.is_unsafe_to_print() and char is not '"' | '\\')
  name = "valve " + letters.map(((char, _)) => "{char}").join("")
  written = letters.map(((char, is_escaped)) => if is_escaped { escape(char) } else { "{char}" })
  key = "\"valve {written.join("")}\""
  scenarios.run(main, autostart: false, () => {
    for entry in [
      `{"meter": "m1", "drain_seconds": 81}`,
      `{"meter": "m1"}`,
      `{"meter": "m1", "drain_seconds": 60, "note": 1}`,
      `{"meter": "m1", "drain_seconds": 60, "meter": "m1"}`,
      "60",
      "\"m1\", {json.quote(name)}: \"m1\"",
      `"m1"`,
    ] {
      expect complaint_about(tokens_file("m1 3"), "\{{key}: {entry}}").contains(name)
    }
  })
}

test "the server won't start unless each name is short and has one role" {
  scenarios.run(main, autostart: false, () => {
    two_roles = "v 2 {token_of("a")}\nv 3 {token_of("b")}\n"
    expect complaint_about(two_roles, `{"v": "v"}`).contains("two roles")
    expect complaint_about(tokens_file("ann 4"), "\{}").contains("a role other than")
    expect complaint_about(tokens_file("{"a".repeat(65)} 1"), "\{}").contains("too long")
  })
}

// ## The data folder

test "the server won't start without a data folder that it can use, and has to itself" {
  with_server(() => {
    expect complaint(arguments.replace("8090", "8091")).contains("--data")
    kill()
    expect complaint(arguments.replace(" --data data", "")).contains("--data")
    expect complaint(arguments.replace("--data data", "--data tokens")).contains("--data")
    set_disk_fault(each(:full, :error))
    expect complaint(arguments).contains("--data")
  })
}

const cellar_file = `{"holds":[{"valve":"cellar","by":"cy","since":"2020-01-02T03:04:05.678Z"}]}`

test "the server won't start on holds that it can't read, and leaves them as they are" {
  with_server(() => {
    kill()
    damaged = each<Text>("", "\{}", cellar_file[..40], cellar_file.replace("cy", "y".repeat(65)))
    write_file("data/holds.json", damaged)
    expect complaint(arguments).contains("can't be read")
    expect read_file("data/holds.json") == damaged
  })
}

test "the holds in the data folder are listed, and a new folder has none" {
  with_server(() => {
    sign_in(["ann"])
    expect send("ann", list_holds) == [`{"type":"end_of_holds","count":0}`]
    kill()
    write_file("data/holds.json", cellar_file)
    start([])
    sign_in(["bo"])
    expect send("bo", list_holds) == [
      `{"type":"held","valve":"cellar","by":"cy","since":"2020-01-02T03:04:05.678Z"}`,
      `{"type":"end_of_holds","count":1}`,
    ]
  })
}

// ## Placing and releasing holds

fn held_valves() -> List<Text> {
  of_type(send("ann", list_holds), "held").map(held => field(held, "valve"))
}

test "only an operator may place, release or list holds, and only for a valve" {
  with_riser(() => {
    for name in ["cellar", "riser-meter"] {
      expect story(send("ann", keep_off(name))) == "unknown_valve"
      expect story(send("ann", release(name))) == "unknown_valve"
    }

    message = each(keep_off("riser"), release("riser"), list_holds)
    expect send(each("riser", "riser-meter"), message) == goodbye("not_allowed")
    expect held_valves() == []
  })
}

test "changes that are sent together are saved and answered in order" {
  with_riser(() => {
    since = checkpoint()
    changes = [release("riser"), keep_off("riser"), release("riser"), keep_off("garden")]
    replies = send_bytes("ann", changes.flat_map(change => frame(change)))
    answers = replies.filter(reply => field(reply, "type") is not "started" | "status")
    expect story(answers)
      == "not_held, held riser by ann, released riser by ann, held garden by ann"
    expect since.was_logged("hold on riser: placed by ann")
    expect since.was_logged("hold on riser: released by ann")
    power_loss()
    start_again()
    expect held_valves() == ["garden"]
  })
}

test "when operators place a hold at once, there's one hold and one command" {
  with_riser(() => {
    sign_in(["bo"])
    replies = simulate(only: [], () => {
      tasks.map(["ann", "bo"], operator => send(operator, keep_off("riser")) + receive(operator))
    })

    held = of_type(send("ann", list_holds), "held")
    expect held.size == 1 and replies.all(it => of_type(it, "held") == held)
    expect replies.sum(it => of_type(it, "started").size) == 1
    _ = challenge_in(receive("riser"), "close")
  })
}

test "a hold that can't be saved is rejected, and its shutoff goes ahead" {
  with_riser(() => {
    set_disk_fault(each(:full, :error))
    expect story(send("ann", keep_off("riser"))) == "started, commanded, not_saved"
    probe = close_riser(challenge_in(receive("riser"), "close"))
    expect send("riser-meter", reading(probe, "0")) == []
    expect story(receive("ann")) == "confirmed 0!"
    wait(2m)
    expect receive("riser") == [] and held_valves() == []
  })
}

test "a hold stays if its release can't be saved" {
  with_riser(() => {
    _ = send("ann", keep_off("riser"))
    set_disk_fault(each(:full, :error, :error_after(1)))
    expect story(send("ann", keep_off("riser"))) == "commanded, held riser by ann"
    expect story(send("ann", release("riser"))) == "not_saved"
    expect held_valves() == ["riser"]

    // The file may have lost the hold, so it can't be promised again until there's a good save.
    expect story(send("ann", keep_off("riser"))) == "commanded, not_saved"
    expect story(send("ann", release("garden"))) == "not_held"
    set_disk_fault(:ok)
    wait(1100ms)
    kill()
    start_again()
    expect held_valves() == ["riser"]
  })
}

test "a rejected hold that reached the file is taken out once the disk works" {
  with_riser(() => {
    set_disk_fault(:error_after(1))
    expect story(send("ann", keep_off("riser"))) == "started, commanded, not_saved"
    expect read_file("data/holds.json") is some(file) and file.contains("riser")
    expect story(send("ann", release("riser"))) == "not_saved"
    set_disk_fault(:ok)
    wait(1100ms)
    kill()
    start_again()
    expect held_valves() == []
  })
}

test "a slow or hung disk holds up no shutoff, even on the connection that's waiting for it" {
  with_riser(() => {
    set_disk_fault(each(:stalled("data"), :slow(1500ms)))
    expect story(send("ann", keep_off("riser"))) == "started, commanded"
    probe = close_riser(challenge_in(receive("riser"), "close"))
    expect send("riser-meter", reading(probe, "0")) == []
    expect story(receive("ann")) == "confirmed 0!"
    expect story(send("ann", shut_off("garden"))) == "started, commanded"
    expect held_valves() == []
    set_disk_fault(:ok)
    wait(1s)
    expect story(receive("ann")) == "held riser by ann"
  })
}

test "a shutdown doesn't wait for a disk that hangs" {
  with_riser(() => {
    set_disk_fault(:stalled("data"))
    _ = send("ann", keep_off("riser"))
    since = checkpoint()
    _ = tasks.all(() => tasks.map(["ann", "riser", "riser-meter"], it => receive(it)), send_sigterm)
    expect since.exit_codes() == [0] and checkpoint().at - since.at < 1000
  })
}

test "whatever fails, a hold or a release that was acknowledged survives a power cut" {
  with_server(() => {
    sign_in(["ann", "bo"])
    _ = send("ann", keep_off("riser"))
    releases = each(true, false)
    (to_ann, to_bo) = simulate(
      () => tasks.all(
        () => send("ann", if releases { release("riser") } else { keep_off("riser") }),
        () => send("bo", keep_off("garden")),
      )
    )

    power_loss()
    start_again()
    held = held_valves()
    if of_type(to_bo, "held") != [] { expect held.has("garden") }
    if of_type(to_ann, "released") != [] { expect not held.has("riser") }
    if not releases { expect held.has("riser") }
  })
}

// ## Following holds

test "a follower hears each request once, however often it asked, until the hold is released" {
  with_riser(() => {
    sign_in(["bo"])
    expect sign_in_on("phone", "ann") + sign_in_on("lister", "ann") == []
    command = hold_riser()
    expect story(send("ann", keep_off("riser"))) == "commanded, held riser by ann"
    expect send("riser", refuse(command, "jammed")) == []
    expect story(receive("ann")) == "refused!"
    for name in ["ann", "phone", "phone", "bo"] {
      expect story(send(name, watch("riser"))) == "refused!"
    }

    expect story(send("lister", list_holds)) == "held riser by ann, refused!, end_of_holds 1"
    refuse_bo()
    expect story(send("bo", release("riser"))) == "released riser by bo"
    refuse_bo()
    _ = send("bo", keep_off("riser"))
    for name in ["ann", "phone"] {
      expect story(receive(name)) == "commanded, refused!, released riser by bo"
    }

    expect receive("lister") == []
  })
}

test "an operator follows a hold while it's being saved, and not once it's rejected" {
  with_riser(() => {
    sign_in(["bo"])
    set_disk_fault(:stalled("data"))
    _ = send("ann", keep_off("riser")) + send("ann", keep_off("riser"))
    expect send("riser", refuse(challenge_in(receive("riser"), "close"), "jammed")) == []
    refuse_bo()
    expect story(send("ann", watch("riser"))) == "refused!, commanded, refused!, refused!"
    set_disk_fault(:error)
    wait(1s)
    refuse_bo()
    expect story(receive("ann")) == "not_saved, not_saved"
  })
}

test "a hold keeps its first operator and time, is listed by name, and anyone may release it" {
  with_server(() => {
    kill()
    start_with_valves(["v2", "v10"])
    sign_in(["ann", "bo"])
    began = Clock.monotonic()
    opening = send("ann", keep_off("v2"))
    _ = send("ann", keep_off("v10"))
    wait_until(began + 1s)
    expect send("bo", keep_off("v2")) == opening[1..]
    listing = send("bo", list_holds)
    expect story(listing) == "held v10 by ann, commanded, held v2 by ann, commanded, end_of_holds 2"
    expect listing[..4].map(it => field(it, "valve")) == ["v10", "v10", "v2", "v2"]

    wait_until(began + 2s)
    released = `{"type":"released","valve":"v2","by":"bo"}`
    expect send("bo", release("v2")) == [released] and receive("ann") == [released]
    wait_until(began + 12s)
    expect story(receive("bo")) == "valve_silent!"
    expect receive("ann").map(it => field(it, "valve")) == ["v2", "v10"]
    sign_in(["v2"])
    wait(2m)
    expect receive("v2") == []
    expect story(send("bo", release("v2"))) == "not_held"
  })
}

// ## While a valve is held

test "a held valve is asked again 30 s after a failure, and 60 s after it's confirmed" {
  with_riser(() => {
    began = Clock.monotonic()
    since = checkpoint()
    first = hold_riser()
    wait_until(began + 1s)
    expect send("riser", refuse(first, "jammed")) == []

    second = command_at(began + 31s)
    heard = receive("ann")
    expect story(heard) == "refused!, commanded"
    expect since.was_logged("{field(heard[1], "request")}: started by the hold on riser")
    old_probe = close_riser(second)
    wait_until(began + 33s)
    expect send("riser-meter", reading(old_probe, "0")) == []

    third = command_at(began + 93s)
    expect send("riser", accept(third)) == []
    wait_until(began + 94s)
    expect send("riser", position(third, 1, "closed")) == []
    var asked = receive("riser-meter")
    expect send("riser-meter", reading(old_probe, "0")) == ignored(old_probe)
    while Clock.monotonic() < began + 123500ms {
      for it in asked {
        expect send("riser-meter", reading(field(it, "challenge"), "400")) == []
      }

      asked = receive("riser-meter")
    }

    expect story(receive("ann")) == "confirmed 0!, commanded, accepted, measuring, measuring 400"
    wait_until(began + 124010ms)
    expect story(receive("ann")) == "still_flowing 400!"
    expect Set.of([first, second, third, command_at(began + 154s)]).size == 4
  })
}

test "a valve that comes back late is told to close if it's held, and not otherwise" {
  with_server(() => {
    sign_in(["ann", "bo", "riser-meter"])
    began = Clock.monotonic()
    opening = send("ann", keep_off("riser"))
    expect story(opening) == "started, commanded, held riser by ann"
    _ = send("bo", shut_off("garden"))
    wait_until(began + 10010ms)
    expect story(receive("ann")) == "valve_silent!"

    wait_until(began + 12s)
    command = challenge_in(sign_in_on("riser", "riser"), "close")
    expect sign_in_on("garden", "garden") == []
    renewal = receive("ann")
    expect story(renewal) == "commanded"
    expect field(renewal[0], "request") != field(opening[0], "request")
    expect send("riser-meter", reading(close_riser(command), "0")) == []
    expect story(receive("ann")) == "confirmed 0!" and receive("riser") == []
  })
}

test "a held valve is told to close, however near the end of its ten seconds it connects" {
  with_server(() => {
    sign_in(["ann"])
    wait(20ms)
    began = Clock.monotonic()
    _ = send("ann", keep_off("riser"))
    wait_until(began + 9980ms + 20ms * each(0..8))
    _ = challenge_in(sign_in_on("riser", "riser") + receive("riser"), "close")
  })
}

test "a held valve is asked again when its meter connects, unless a request was running then" {
  with_riser(() => {
    began = Clock.monotonic()
    command = hold_riser()
    expect sign_in_on("early", "riser-meter") == []
    expect send("riser", refuse(command, "jammed")) == []
    expect send("riser", position(command, 1, "open")) == ignored(command)
    sign_in(["garden", "garden-meter"])
    wait_until(began + 8s)
    expect receive("riser") == []
    expect sign_in_on("late", "riser-meter") == []
    _ = challenge_in(receive("riser"), "close")
  })
}

test "a held valve that reopens is asked again, no sooner than 5 s after its last request began" {
  with_confirmed_hold((began, command) => {
    report = position(command, 6, each("open", "closing"))
    if each(true, false) {
      wait_until(began + 3s)
      expect send("riser", report) == []
      expect send("riser", report) == ignored(command)
      expect story(send("ann", watch("riser"))) == "confirmed 0!"
      _ = command_at(began + 5s)
    } else {
      wait_until(began + 20s)
      _ = challenge_in(send("riser", report), "close")
    }

    expect story(receive("ann")) == "commanded"
  })
}

test "a report that's old, or says closed, doesn't bring a hold's next request forward" {
  with_confirmed_hold((began, command) => {
    expect send("riser", position(command, 7, "closed")) == ignored(command)
    expect send("riser", position(command, 6, "open")) == ignored(command)
    _ = command_at(began + 61s)
  })
}

test "a release calls off the request that was due, and the valve may then reopen" {
  with_confirmed_hold((_, command) => {
    expect send("riser", position(command, 6, "open")) == []
    expect story(send("ann", release("riser"))) == "released riser by ann"
    expect send("riser", position(command, 7, "open")) == ignored(command)
    wait(2m)
    expect receive("riser") == []
  })
}

test "a held valve that keeps reconnecting is asked every 5 s, but an operator never waits" {
  with_riser(() => {
    sign_in(["bo"])
    began = Clock.monotonic()
    expect send("riser", refuse(hold_riser(), "jammed")) == []
    for turn in 1..36 {
      wait_until(began + 500ms * turn)
      close("riser")
      for it in sign_in_on("riser", "riser") + receive("riser") {
        expect send("riser", refuse(field(it, "challenge"), "jammed")) == []
      }
    }

    endings = receive("ann").filter(status => story([status]).ends_with("!"))
    expect story(endings) == "refused!, refused!, refused!, refused!"
    times = endings.filter_map(ending => time.parse(field(ending, "requested_at")))
    for i in 1..4 { expect 5s <= times[i] - times[i - 1] <= 5100ms }
    wait_until(began + 18s)
    refuse_bo()
    expect story(receive("ann")) == "commanded, refused!"
  })
}

test "an operator's request takes the place of the one that was due, whatever the date does" {
  with_riser(() => {
    sign_in(["bo"])
    expect send("riser", refuse(hold_riser(), "jammed")) == []
    wait(20s)
    expect story(send("bo", shut_off("riser"))) == "started, commanded"
    command = challenge_in(receive("riser"), "close")
    refused_at = Clock.monotonic()
    expect send("riser", refuse(command, "jammed")) == []
    move_clock(each(-1h, 1h))
    _ = command_at(refused_at + 30s)
  })
}

test "a hold goes on asking while the disk hangs, whether on the hold or on its release" {
  with_riser(() => {
    is_saved = each(true, false)
    if not is_saved { set_disk_fault(:stalled("data")) }
    _ = send("ann", keep_off("riser"))
    command = challenge_in(receive("riser"), "close")
    if is_saved { set_disk_fault(:stalled("data")) }
    expect send("ann", release("riser")) == []
    refused_at = Clock.monotonic()
    expect send("riser", refuse(command, "jammed")) == []
    _ = command_at(refused_at + 30s)
  })
}

test "a hold outlasts a crash and gets a new request, and a released one doesn't" {
  with_riser(() => {
    opening = send("ann", keep_off("riser"))
    old_command = challenge_in(receive("riser"), "close")
    old_probe = close_riser(old_command)
    _ = send("ann", keep_off("garden"))
    expect story(send("ann", release("garden"))) == "released garden by ann"
    if each(true, false) { kill() } else { power_loss() }
    start_again()

    listing = send("ann", list_holds)
    expect story(listing) == "held riser by ann, commanded, end_of_holds 1"
    expect listing[0] == opening[2] and field(listing[1], "request") != field(opening[0], "request")
    sign_in(["garden"])
    command = challenge_in(sign_in_on("valve", "riser"), "close")
    expect send("valve", accept(old_command)) == ignored(old_command)
    expect send("valve", accept(command)) + send("valve", position(command, 1, "closed")) == []
    _ = challenge_in(sign_in_on("meter", "riser-meter"), "measure")
    expect send("meter", reading(old_probe, "0")) == ignored(old_probe)
  })
}

test "a hold whose valve has left the site is kept, and starts nothing until the valve is back" {
  with_riser(() => {
    _ = hold_riser()
    kill()
    since = checkpoint()
    start_with_valves(["garden"])
    expect since.was_logged("hold on riser: it starts nothing")
    sign_in(["bo"])
    wait(2m)
    expect story(send("bo", list_holds)) == "held riser by ann, end_of_holds 1"
    for message in [keep_off("riser"), watch("riser"), shut_off("riser")] {
      expect story(send("bo", message)) == "unknown_valve"
    }

    is_released = each(true, false)
    if is_released {
      expect story(send("bo", release("riser"))) == "released riser by bo"
    }

    _ = send("bo", keep_off("garden"))
    kill()
    start_with_valves(["riser", "garden"])
    expect story(sign_in_on("again", "riser")) == if is_released { "" } else { "close" }
  })
}
