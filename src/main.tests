// These tests run the real main on a simulated network and clock.
import tasks
import server/scenarios { checkpoint, send_sigterm, wait }
import ./clients { frame, goodbye, hello, receive, send, send_bytes, sign_in, token_of }

with scenarios

const ping = `{"type":"ping"}`
const pong = `{"type":"pong"}`

fn with_server(scenario: fn()) {
  scenarios.run(
    main,
    settings: ["--listen", "127.0.0.1:8090", "--tokens", "tokens"],
    files: [("tokens", "ann 1 {token_of("ann")}\n")],
    scenario,
  )
}

// ## Frames

test "frames may be split or joined anywhere" {
  with_server(() => {
    sign_in(["ann"])
    two = concat([frame(ping), frame(ping)])
    for at in 1..two.size {
      expect send_bytes("ann", two[..at]) + send_bytes("ann", two[at..]) == [pong, pong]
    }
  })
}

test "a frame may have 4,096 bytes and no more" {
  with_server(() => {
    sign_in(["ann"])
    expect send("ann", ping.pad_end(4_096)) == [pong]
    expect send_bytes("ann", [0, 0, 16, 1]) == goodbye("too_long")
  })
}

test "a bad message closes the connection, and what follows it isn't read" {
  with_server(() => {
    sign_in(["ann"])
    bad = each("", "ping", "\{}", `{"type":"pong"}`, `{"type":"ping","extra":1}`)
    expect send_bytes("ann", concat([frame(bad), frame(ping)])) == goodbye("bad_message")
  })
}

test "a frame has ten seconds to arrive" {
  with_server(() => {
    sign_in(["ann"])
    expect send_bytes("ann", frame(ping)[..6]) == []
    wait(9s)
    expect receive("ann") == []
    wait(1s)
    expect receive("ann") == goodbye("too_slow")
  })
}

// ## Connections

test "a client has to sign in first, and only once" {
  with_server(() => {
    expect send("early", ping) == goodbye("not_signed_in")
    expect send("stranger", hello("eve")) == goodbye("bad_token")
    sign_in(["ann"])
    expect send("ann", hello("ann")) == goodbye("not_allowed")
  })
}

test "a client has ten seconds to sign in, and may then stay quiet" {
  with_server(() => {
    sign_in(["ann"])
    expect receive("stranger") == []
    wait(10s)
    expect receive("stranger") == goodbye("too_slow")
    wait(1h)
    expect send("ann", ping) == [pong]
  })
}

test "a shutdown says goodbye to an idle client, and doesn't wait for it" {
  with_server(() => {
    sign_in(["ann"])
    since = checkpoint()
    (messages, _) = tasks.all(() => receive("ann"), send_sigterm)
    expect messages == goodbye("shutting_down")
    expect since.exit_codes() == [0]
    expect checkpoint().at - since.at < 1000
  })
}
