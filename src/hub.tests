// A scene can't time a message to arrive between a session's replacement and its goodbye.
test "a valve's old session says nothing once a new one has replaced it" {
  var hub = Hub(site.of_one_pair("riser", "riser-meter"), []), tx = Tx.for_test()
  ann = hub.connect(edit tx, Member { name: "ann", role: :operator })
  replaced = hub.connect(edit tx, Member { name: "riser", role: :valve })
  current = hub.connect(edit tx, Member { name: "riser", role: :valve })
  hub.receive(edit tx, ann, :shut_off(protocol.Target { valve: "riser" }))

  accept = FromClient.accept(Challenged { challenge: hub.requests.at("riser").shutoff.command })
  hub.receive(edit tx, replaced, accept)
  expect hub.requests.at("riser").status().state is :commanded
  hub.receive(edit tx, current, accept)
  expect hub.requests.at("riser").status().state is :accepted

  challenge = hub.requests.at("riser").shutoff.command
  report = protocol.PositionReport { challenge, sequence: 1, position: :closed }
  hub.receive(edit tx, current, :position(report))
  hub.cut_off(edit tx, replaced)
  expect hub.requests.at("riser").status().state is :measuring
  hub.cut_off(edit tx, current)
  expect hub.requests.at("riser").status().state is :commanded
}
