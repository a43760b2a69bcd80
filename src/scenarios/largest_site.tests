// The most valves that a site may have. This is the slowest scene, so it has a file to itself.
import unix { FakeProcess, Process }
import server/scenarios { kill, wait }
import ../clients { field, frame, receive, send_bytes, shut_off, sign_in, story }
import ../setup { start_with_valves, with_server }

with scenarios

fn process_with_descriptors(limit: Int) -> FakeProcess {
  var process = FakeProcess.new()
  process.limits[:files] = (limit, limit)
  process
}

// test/run.stet does this on real sockets, but only with as many valves as its machine can hold.
test "an operator can shut off all 10,000 valves of the largest site at once"
    with Process = process_with_descriptors(40_032) {
  set_time_limit(480s)
  valves = List.filled_by(10_000, i => "v{i}")
  with_server(() => {
    kill()
    start_with_valves(valves)
    sign_in(["ann"])
    for batch in valves.chunks(500) {
      replies = send_bytes("ann", batch.flat_map(valve => frame(shut_off(valve))))
      expect story(replies) == List.filled(500, "started, commanded").join(", ")
    }

    wait(10s)
    endings = receive("ann")
    expect endings.all(ending => story([ending]) == "valve_silent!")
    expect endings.map(ending => field(ending, "valve")).sorted() == valves.sorted()
  })
}
