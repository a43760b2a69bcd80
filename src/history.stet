// All that has happened to one shutoff, and what that shows. A history is only kept for proofs, and
// these words are defined from its events alone, so they share no code with the rules.
part of shutoff

// `fresh` is the challenge that was made at this step, which nobody could have known any sooner.
pub data Step { event: Event, now: MonotonicTime, fresh: Challenge }

pub spec type History = requested(command: Challenge, now: MonotonicTime) | then(History, Step)

// ## What the valve has said

// The challenge that the valve was sent last: each connection gets a new one.
spec fn History.command(self) -> Challenge {
  match self {
    :requested(command, _) => command
    :then(earlier, step) => if step.event is :valve_connected {
      step.fresh
    } else {
      earlier.command()
    }
  }
}

// The valve's reply, if this event is one and echoes the latest command.
spec fn History.reply_in(self, event: Event) -> ValveReply? {
  if event is :valve_replied(echo, reply) and echo == @command() { reply } else { none }
}

spec fn History.has_accepted(self) -> Bool {
  :then(earlier, step) = self else return false
  if step.event is :valve_connected { return false }
  earlier.reply_in(step.event) == :accept or earlier.has_accepted()
}

// The highest sequence in any report for the latest command.
spec fn History.highest_sequence(self) -> Int? {
  :then(earlier, step) = self else return none
  if step.event is :valve_connected { return none }
  :position(sequence, _) = earlier.reply_in(step.event) else return earlier.highest_sequence()
  max(sequence, earlier.highest_sequence() else sequence)
}

// The position, if this event reports one that's newer than any before it.
spec fn History.new_position_in(self, event: Event) -> Position? {
  :position(sequence, position) = @reply_in(event) else return none
  if @highest_sequence() is some(highest) and sequence <= highest { none } else { position }
}

// The valve has accepted its latest command, and its newest report since then says closed.
spec fn History.reads_closed(self) -> Bool {
  :then(earlier, step) = self else return false
  if step.event is :valve_connected { return false }
  position = earlier.new_position_in(step.event) else return earlier.reads_closed()
  position is :closed and earlier.has_accepted()
}

// ## Evidence that the water is off

// The valve read closed when this challenge was made, and has ever since. In that time the meter
// hasn't reconnected, or answered it.
spec fn History.is_open_question(self, challenge: Challenge) -> Bool {
  :then(earlier, step) = self else return false
  if not @reads_closed() { return false }
  if step.fresh == challenge { return true }
  if step.event is :meter_connected { return false }
  if step.event is :meter_replied(echo, _) and echo == challenge { return false }
  earlier.is_open_question(challenge)
}

// The last thing that happened is that the meter answered such a challenge with zero.
pub spec fn History.shows_water_is_off(self) -> Bool {
  self is :then(earlier, step)
    and step.event is :meter_replied(echo, 0)
    and earlier.is_open_question(echo)
}

// ## Time

pub spec fn History.start(self) -> MonotonicTime {
  match self {
    :requested(_, now) => now
    :then(earlier, _) => earlier.start()
  }
}

// Everything so far happened before this time.
pub spec fn History.is_before(self, time: MonotonicTime) -> Bool {
  :then(earlier, step) = self else return true
  step.now < time and earlier.is_before(time)
}

// ## The proof

// What a running shutoff's fields have to do with its history.
pub spec fn Shutoff.follows(self, history: History) -> Bool {
  @command == history.command()
    and (@stage is not :commanded) == history.has_accepted()
    and @last_sequence == history.highest_sequence()
    and (@stage is :measuring(_) | :pausing) == history.reads_closed()
    and (if @stage is :measuring(asked) { history.is_open_question(asked) } else { true })
    and @deadline <= history.start() + if @has_closed { 90s } else { 60s }
}
