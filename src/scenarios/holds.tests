// How holds are placed, released and saved, and who is told.
import tasks
import server/scenarios {
  checkpoint, kill, power_loss, read_file, send_sigterm, set_disk_fault, wait,
}
import ../clients {
  challenge_in, field, frame, goodbye, keep_off, list_holds, of_type, reading, receive, refuse,
  release, send, send_bytes, shut_off, sign_in, sign_in_on, story, watch,
}
import ../setup { start_again, start_with_valves, with_server }
import ../steps { close_riser, hold_riser, refuse_bo, wait_until, with_riser }

with scenarios

// ## Placing and releasing holds

fn held_valves() -> List<Text> {
  of_type(send("ann", list_holds), "held").map(held => field(held, "valve"))
}

test "only an operator may place, release or list holds, and only for a valve" {
  with_riser(() => {
    for name in ["cellar", "riser-meter"] {
      expect story(send("ann", keep_off(name))) == "unknown_valve"
      expect story(send("ann", release(name))) == "unknown_valve"
    }

    message = each(keep_off("riser"), release("riser"), list_holds)
    expect send(each("riser", "riser-meter"), message) == goodbye("not_allowed")
    expect held_valves() == []
  })
}

test "changes that are sent together are saved and answered in order" {
  with_riser(() => {
    since = checkpoint()
    changes = [release("riser"), keep_off("riser"), release("riser"), keep_off("garden")]
    replies = send_bytes("ann", changes.flat_map(change => frame(change)))
    answers = replies.filter(reply => field(reply, "type") is not "started" | "status")
    expect story(answers)
      == "not_held, held riser by ann, released riser by ann, held garden by ann"
    expect since.was_logged("hold on riser: placed by ann")
    expect since.was_logged("hold on riser: released by ann")
    power_loss()
    start_again()
    expect held_valves() == ["garden"]
  })
}

test "when operators place a hold at once, there's one hold and one command" {
  with_riser(() => {
    sign_in(["bo"])
    replies = simulate(only: [], () => {
      tasks.map(["ann", "bo"], operator => send(operator, keep_off("riser")) + receive(operator))
    })

    held = of_type(send("ann", list_holds), "held")
    expect held.size == 1 and replies.all(it => of_type(it, "held") == held)
    expect replies.sum(it => of_type(it, "started").size) == 1
    _ = challenge_in(receive("riser"), "close")
  })
}

test "a hold that can't be saved is rejected, and its shutoff goes ahead" {
  with_riser(() => {
    set_disk_fault(each(:full, :error))
    expect story(send("ann", keep_off("riser"))) == "started, commanded, not_saved"
    probe = close_riser(challenge_in(receive("riser"), "close"))
    expect send("riser-meter", reading(probe, "0")) == []
    expect story(receive("ann")) == "confirmed 0!"
    wait(2m)
    expect receive("riser") == [] and held_valves() == []
  })
}

test "a hold stays if its release can't be saved" {
  with_riser(() => {
    _ = send("ann", keep_off("riser"))
    set_disk_fault(each(:full, :error, :error_after(1)))
    expect story(send("ann", keep_off("riser"))) == "commanded, held riser by ann"
    expect story(send("ann", release("riser"))) == "not_saved"
    expect held_valves() == ["riser"]

    // The file may have lost the hold, so it can't be promised again until there's a good save.
    expect story(send("ann", keep_off("riser"))) == "commanded, not_saved"
    expect story(send("ann", release("garden"))) == "not_held"
    set_disk_fault(:ok)
    wait(1100ms)
    kill()
    start_again()
    expect held_valves() == ["riser"]
  })
}

test "a rejected hold that reached the file is taken out once the disk works" {
  with_riser(() => {
    set_disk_fault(:error_after(1))
    expect story(send("ann", keep_off("riser"))) == "started, commanded, not_saved"
    expect read_file("data/holds.json") is some(file) and file.contains("riser")
    expect story(send("ann", release("riser"))) == "not_saved"
    set_disk_fault(:ok)
    wait(1100ms)
    kill()
    start_again()
    expect held_valves() == []
  })
}

test "a slow or hung disk holds up no shutoff, even on the connection that's waiting for it" {
  with_riser(() => {
    set_disk_fault(each(:stalled("data"), :slow(1500ms)))
    expect story(send("ann", keep_off("riser"))) == "started, commanded"
    probe = close_riser(challenge_in(receive("riser"), "close"))
    expect send("riser-meter", reading(probe, "0")) == []
    expect story(receive("ann")) == "confirmed 0!"
    expect story(send("ann", shut_off("garden"))) == "started, commanded"
    expect held_valves() == []
    set_disk_fault(:ok)
    wait(1s)
    expect story(receive("ann")) == "held riser by ann"
  })
}

test "a shutdown doesn't wait for a disk that hangs" {
  with_riser(() => {
    set_disk_fault(:stalled("data"))
    _ = send("ann", keep_off("riser"))
    since = checkpoint()
    _ = tasks.all(() => tasks.map(["ann", "riser", "riser-meter"], it => receive(it)), send_sigterm)
    expect since.exit_codes() == [0] and checkpoint().at - since.at < 1000
  })
}

test "whatever fails, a hold or a release that was acknowledged survives a power cut" {
  with_server(() => {
    sign_in(["ann", "bo"])
    _ = send("ann", keep_off("riser"))
    releases = each(true, false)
    (to_ann, to_bo) = simulate(
      () => tasks.all(
        () => send("ann", if releases { release("riser") } else { keep_off("riser") }),
        () => send("bo", keep_off("garden")),
      )
    )

    power_loss()
    start_again()
    held = held_valves()
    if of_type(to_bo, "held") != [] { expect held.has("garden") }
    if of_type(to_ann, "released") != [] { expect not held.has("riser") }
    if not releases { expect held.has("riser") }
  })
}

// ## Following holds

test "a follower hears each request once, however often it asked, until the hold is released" {
  with_riser(() => {
    sign_in(["bo"])
    expect sign_in_on("phone", "ann") + sign_in_on("lister", "ann") == []
    command = hold_riser()
    expect story(send("ann", keep_off("riser"))) == "commanded, held riser by ann"
    expect send("riser", refuse(command, "jammed")) == []
    expect story(receive("ann")) == "refused!"
    for name in ["ann", "phone", "phone", "bo"] {
      expect story(send(name, watch("riser"))) == "refused!"
    }

    expect story(send("lister", list_holds)) == "held riser by ann, refused!, end_of_holds 1"
    refuse_bo()
    expect story(send("bo", release("riser"))) == "released riser by bo"
    refuse_bo()
    _ = send("bo", keep_off("riser"))
    for name in ["ann", "phone"] {
      expect story(receive(name)) == "commanded, refused!, released riser by bo"
    }

    expect receive("lister") == []
  })
}

test "an operator follows a hold while it's being saved, and not once it's rejected" {
  with_riser(() => {
    sign_in(["bo"])
    set_disk_fault(:stalled("data"))
    _ = send("ann", keep_off("riser")) + send("ann", keep_off("riser"))
    expect send("riser", refuse(challenge_in(receive("riser"), "close"), "jammed")) == []
    refuse_bo()
    expect story(send("ann", watch("riser"))) == "refused!, commanded, refused!, refused!"
    set_disk_fault(:error)
    wait(1s)
    refuse_bo()
    expect story(receive("ann")) == "not_saved, not_saved"
  })
}

test "an operator whose keep_off waits behind a release hears of that only if she was watching" {
  with_riser(() => {
    sign_in(["bo"])
    _ = send("bo", keep_off("riser"))
    expect send("riser", refuse(challenge_in(receive("riser"), "close"), "jammed")) == []
    is_watching = each(true, false)
    if is_watching { expect story(send("ann", watch("riser"))) == "refused!" }

    set_disk_fault(:stalled("data"))
    expect story(send("bo", release("riser"))) == "refused!"
    expect story(send("ann", keep_off("riser"))) == "started, commanded"
    set_disk_fault(:ok)
    wait(1s)
    released = if is_watching { "released riser by bo, " } else { "" }
    expect story(receive("ann")) == "{released}held riser by ann"

    // She follows the new hold, and he doesn't.
    expect send("riser", refuse(challenge_in(receive("riser"), "close"), "jammed")) == []
    expect story(receive("bo")) == "commanded, released riser by bo, refused!"
    wait(31s)
    expect story(receive("ann")) == "refused!, commanded" and receive("bo") == []
  })
}

test "a hold keeps its first operator and time, is listed by name, and anyone may release it" {
  with_server(() => {
    kill()
    start_with_valves(["v2", "v10"])
    sign_in(["ann", "bo"])
    began = Clock.monotonic()
    opening = send("ann", keep_off("v2"))
    _ = send("ann", keep_off("v10"))
    wait_until(began + 1s)
    expect send("bo", keep_off("v2")) == opening[1..]
    listing = send("bo", list_holds)
    expect story(listing) == "held v10 by ann, commanded, held v2 by ann, commanded, end_of_holds 2"
    expect listing[..4].map(it => field(it, "valve")) == ["v10", "v10", "v2", "v2"]

    wait_until(began + 2s)
    released = `{"type":"released","valve":"v2","by":"bo"}`
    expect send("bo", release("v2")) == [released] and receive("ann") == [released]
    wait_until(began + 12s)
    expect story(receive("bo")) == "valve_silent!"
    expect receive("ann").map(it => field(it, "valve")) == ["v2", "v10"]
    sign_in(["v2"])
    wait(2m)
    expect receive("v2") == []
    expect story(send("bo", release("v2"))) == "not_held"
  })
}
