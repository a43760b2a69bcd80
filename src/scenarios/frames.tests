// How messages are cut into frames, and the limits on those.
import server/scenarios { wait }
import ../clients { frame, goodbye, ping, pong, receive, send, send_bytes, sign_in }
import ../setup { with_server }

with scenarios

test "frames may be split or joined anywhere" {
  with_server(() => {
    sign_in(["ann"])
    two = concat([frame(ping), frame(ping)])
    for at in 1..two.size {
      expect send_bytes("ann", two[..at]) + send_bytes("ann", two[at..]) == [pong, pong]
    }
  })
}

test "a frame may have 4,096 bytes and no more" {
  with_server(() => {
    sign_in(["ann"])
    expect send("ann", ping.pad_end(4_096)) == [pong]
    expect send_bytes("ann", [0, 0, 16, 1]) == goodbye("too_long")
  })
}

test "a bad message closes the connection, and what follows it isn't read" {
  with_server(() => {
    sign_in(["ann"])
    bad = each("", "ping", "\{}", `{"type":"pong"}`, `{"type":"ping","extra":1}`)
    expect send_bytes("ann", concat([frame(bad), frame(ping)])) == goodbye("bad_message")
  })
}

test "a frame has ten seconds to arrive" {
  with_server(() => {
    name = each("ann", "riser")
    sign_in([name])
    expect send_bytes(name, frame(ping)[..6]) == []
    wait(9s)
    expect receive(name) == []
    wait(1s)
    expect receive(name) == goodbye("too_slow")
  })
}
