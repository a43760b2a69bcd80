// The words for the Hub's claims about who may affect which request.
part of hub

// A device speaks for one valve, and an operator for none.
spec fn Hub.speaks_for(self, member: Member, valve: Text) -> Bool {
  match member.role {
    :operator => false
    :valve => member.name == valve
    :meter => @site.pipes.get(valve)?.meter == member.name
  }
}

// What a message says about a shutoff, if it comes from the right kind of device.
spec fn event_in(message: FromClient, role: Role) -> Event? {
  match message {
    :accept(it) if role is :valve => Event.valve_replied(it.challenge, :accept)
    :refuse(it) if role is :valve => Event.valve_replied(it.challenge, :refuse(it.reason))
    :position(it) if role is :valve =>
      Event.valve_replied(it.challenge, :position(it.sequence, it.position))
    :reading(it) if role is :meter => Event.meter_replied(it.challenge, it.flow)
    else => none
  }
}

spec fn asks_for(message: FromClient, change: Change) -> Bool {
  match change.intent {
    :keep_off(_) => message is :keep_off(target) and target.valve == change.valve
    :release => message is :release(target) and target.valve == change.valve
  }
}

spec fn is_running(request: Request?) -> Bool {
  request is some(it) and it.shutoff.stage is not :ended(_)
}

// There has been no request since the server started, or the last was over a minute ago.
spec fn is_neglected(request: Request?, now: MonotonicTime) -> Bool {
  last = request else return true
  not is_running(request) and now >= max(last.history.start(), last.history.end()) + 60s
}

// Only its watchers may differ, and what a hold has heard since it ended.
spec fn is_unchanged(before: Request?, after: Request?) -> Bool {
  was = before else return after is none
  after is some(now)
    and now.id == was.id
    and now.history == was.history
    and now.shutoff == was.shutoff
}

// A running request has taken one step, for this event. Any other is as it was.
spec fn has_heard(before: Request?, after: Request?, event: Event) -> Bool {
  if not is_running(before) { return is_unchanged(before, after) }
  before is some(was)
    and after is some(now)
    and now.id == was.id
    and now.watchers == was.watchers
    and now.history is :then(earlier, step)
    and earlier == was.history
    and step.event == event
}

// It has no history, so it owes nothing to an earlier request's replies. Its watchers are whoever
// asked for it, and those who follow its valve's hold.
spec fn is_new(request: Request?, holds: Holds, asker: sessions.SessionId?) -> Bool {
  request is some(it) and it.history is :requested(_, _, _) and every id: sessions.SessionId {
    it.watchers.has(id) == (asker == id or holds.is_followed_by(it.valve, id))
  }
}

// The challenge is the latest to be drawn in this call, and the time is the latest to be read.
spec fn is_drawn_now(challenge: Challenge, now: MonotonicTime) -> Bool {
  last random_id returned drawn
    and drawn == challenge
    and last Clock.monotonic returned time
    and time == now
}
