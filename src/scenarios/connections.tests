// Signing in, being replaced, and how a connection ends.
import fake_net
import tasks
import server/scenarios {
  checkpoint, kill, send_sigterm, start, wait, write_bytes_until, write_file,
}
import ../clients {
  SlowClient, accept, challenge_in, field, first_reply_at, frame, goodbye, hello, hello_with,
  keep_off, list_holds, ping, pong, reading, receive, send, send_bytes, sign_in, sign_in_on, story,
  token_of, watch,
}
import ../setup { members, places_taken, start_again, tokens_file, with_server }
import ../steps { close_riser, command_riser, wait_until, with_riser }

with scenarios

test "a client's token decides its name and role" {
  with_server(() => {
    expect send("a", hello("ann")) == [`{"type":"welcome","name":"ann","role":"operator"}`]
    expect send("b", hello("riser")) == [`{"type":"welcome","name":"riser","role":"valve"}`]
  })
}

test "a token with no role can't borrow one from its owner's other token" {
  with_server(() => {
    kill()
    write_file("tokens", "{tokens_file(members)}ann {each(0, 4)} {token_of("retired")}\n")
    start([])
    expect send("retired", hello("retired")) == goodbye("bad_token")
    sign_in(["ann"])
  })
}

test "a token may be listed by its hash, which is no good as a token" {
  with_server(() => {
    // This is what sha256sum prints for cy's token.
    hash = "4900eeacadaf4ba67024021907735552b1caa9661621e8f8d69ae684fa10aa55"
    kill()
    write_file("tokens", "{tokens_file(members)}cy 1 sha256:{hash}\n")
    start([])
    expect send("cy", hello("cy")) == [`{"type":"welcome","name":"cy","role":"operator"}`]
    for guess in [copy hash, "sha256:{hash}"] {
      expect send(guess, hello_with(guess)) == goodbye("bad_token")
    }
  })
}

test "guesses at tokens are slowed down, but an operator at the same address gets in" {
  with_server(() => {
    token = "0123456789abcdef".repeat(2)
    kill()
    write_file("tokens", "{tokens_file(members)}cy 1 {token}\n")
    start([])

    address = fake_net.nth_address(1)  // The odd ones are public.
    began = checkpoint().at
    for i in 0..40 {
      reply = first_reply_at(address, hello_with("guess-{i.zero_pad(2)}"))
      expect field(reply, "reason") == if i < 30 { "bad_token" } else { "try_later" }
    }

    expect field(first_reply_at(address, hello_with(token)), "type") == "welcome"
    expect checkpoint().at - began < 1_000
  })
}

test "a client has to sign in first, and only once" {
  with_server(() => {
    expect send("early", ping) == goodbye("not_signed_in")
    expect send("stranger", hello("eve")) == goodbye("bad_token")
    sign_in(["ann"])
    expect send("ann", hello("ann")) == goodbye("not_allowed")
  })
}

test "a client has ten seconds to sign in, and may then stay quiet" {
  with_server(() => {
    sign_in(["ann"])
    expect receive("stranger") == []
    wait(10s)
    expect receive("stranger") == goodbye("too_slow")
    wait(1h)
    expect send("ann", ping) == [pong]
  })
}

test "messages may follow the hello without waiting for the welcome" {
  with_server(() => {
    expect send_bytes("ann", concat([frame(hello("ann")), frame(ping)]))[1..] == [pong]
  })
}

test "a device's new connection replaces its old one, but an operator may have several" {
  with_server(() => {
    sign_in(["ann", "riser"])
    expect sign_in_on("ann's phone", "ann") == [] and sign_in_on("riser again", "riser") == []
    expect receive("riser") == goodbye("replaced")
    for connection in ["ann", "ann's phone", "riser again"] {
      expect send(connection, ping) == [pong]
    }
  })
}

// The simulated network has room for the replies to 897 strays, if the device reads none.
type StrayCount = Int where 0 <= it <= 2_000
type LastWords = nothing | ping | half_a_frame | bad_message | too_long | not_allowed

// What a device does on one connection, reading nothing, before it signs in on another.
data Visit { strays: StrayCount, last_words: LastWords, stays_for: Stay }
type Visits = List<Visit> where it.size <= 4

table Stay | time: Duration {
  a_moment | 10ms
  a_frame  | 10s
  a_minute | 60s
}

fn Visit.bytes(self, device: Str) -> List<u8> {
  stale = "00000000-0000-0000-0000-000000000000"
  stray = frame(if device == "riser" { accept(stale) } else { reading(stale, "0") })
  ending: List<u8> = match @last_words {
    :nothing => []
    :ping => frame(ping)
    :half_a_frame => copy stray[..6]
    :bad_message => frame("")
    :too_long => [0, 1, 0, 0]
    :not_allowed => frame(hello(device))
  }

  List.filled(@strays, stray).join([]) + ending
}

fn expect_one_place(device: Str, visits: [Visit]) {
  with_server(() => {
    expect sign_in_on("0", device) == []
    for at, visit in visits {
      _ = write_bytes_until("{at}", visit.bytes(device), 0s, _ => true)
      wait(visit.stays_for.time)
      expect sign_in_on("{at + 1}", device) == []
      expect places_taken() == 1
    }

    expect send("{visits.size}", ping) == [pong]
  })
}

test "whatever a device did on its old connections, it holds just one place" (
  is_valve: Bool,
  visits: Visits,
) {
  expect_one_place(if is_valve { "riser" } else { "riser-meter" }, visits)
}

test "a device holds just one place, whether its replies or only its goodbye won't fit" {
  visit = Visit {
    strays: each(0, 896, 897, 898, 2_000),
    last_words: each(LastWords.all),
    stays_for: :a_moment,
  }

  expect_one_place("riser", [visit])
}

test "a replaced device gets its goodbye if there's room for it, even in the middle of a frame" {
  with_server(() => {
    sign_in(["riser"])
    visit = Visit {
      strays: each(0, 800),
      last_words: each(LastWords.nothing, LastWords.half_a_frame),
      stays_for: :a_moment,
    }

    _ = write_bytes_until("riser", visit.bytes("riser"), 0s, _ => true)
    wait(visit.stays_for.time)
    expect sign_in_on("again", "riser") == []
    expect receive("riser")[visit.strays..] == goodbye("replaced")
  })
}

test "a client that falls behind for a while misses nothing, if it isn't replaced" {
  with_server(() => {
    sign_in(["riser", "ann"])
    pings = List.filled(4_000, frame(ping)).join([])
    _ = write_bytes_until("riser", pings, 0s, _ => true)
    _ = write_bytes_until("ann", pings + frame(""), 0s, _ => true)
    wait(20s)
    expect receive("riser").count(reply => reply == pong) == 4_000
    expect receive("ann")[4_000..] == goodbye("bad_message")
  })
}

test "a shutdown says goodbye to an idle client, and doesn't wait for it" {
  with_server(() => {
    name = each("ann", "riser")
    sign_in([name])
    since = checkpoint()
    (messages, _) = tasks.all(() => receive(name), send_sigterm)
    expect messages == goodbye("shutting_down")
    expect since.exit_codes() == [0]
    expect checkpoint().at - since.at < 1000
  })
}

test "a shutdown drops a running shutoff, with no outcome then or after a restart" {
  with_riser(() => {
    began = Clock.monotonic()
    _ = close_riser(command_riser())
    wait_until(began + 1s)
    since = checkpoint()
    clients: List<Text> = ["ann", "riser", "riser-meter"]
    (heard, _) = tasks.all(() => tasks.map(clients, client => receive(client)), send_sigterm)
    expect heard[0] == goodbye("shutting_down") and since.exit_codes() == [0]

    start_again()
    expect story(send("ann", watch("riser"))) == "no_request"
  })
}

test "an operator who closes her sending side gets no outcome, but her hold is placed" {
  with_server(() => {
    sign_in(["bo", "riser"])
    began = Clock.monotonic()
    var ann = SlowClient("ann")
    ann.send_last(keep_off("riser"))
    expect story(ann.read(2)) == "started, commanded"
    expect ann.read(1) fails :closed

    _ = challenge_in(receive("riser"), "close")
    wait_until(began + 1s)
    expect story(send("bo", list_holds)) == "held riser by ann, commanded, end_of_holds 1"
  })
}
