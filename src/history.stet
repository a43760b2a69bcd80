// All that has happened to one shutoff, and what that shows. A history is only kept for proofs, and
// these words are defined from its events alone, so they share no code with the rules.
part of shutoff

// `fresh` is the challenge that was made at this step, which nobody could have known any sooner.
pub data Step { event: Event, now: MonotonicTime, fresh: Challenge }

pub spec type History =
  | requested(command: Challenge, draining_time: Duration, now: MonotonicTime)
  | then(History, Step)

// ## What the valve has said

// After this event, nothing that the valve has said counts.
spec fn History.starts_over_at(self, event: Event) -> Bool {
  event is :valve_connected or (event is :valve_cut_off and @reads_closed())
}

// The valve's latest challenge: each new start has its own.
spec fn History.command(self) -> Challenge {
  match self {
    :requested(command, _, _) => command
    :then(earlier, step) => if earlier.starts_over_at(step.event) {
      step.fresh
    } else {
      earlier.command()
    }
  }
}

// The valve's reply, if this event is one and echoes the latest command.
spec fn History.reply_in(self, event: Event) -> ValveReply? {
  if event is :valve_replied(echo, reply) and echo == @command() { reply } else { none }
}

spec fn History.has_accepted(self) -> Bool {
  :then(earlier, step) = self else return false
  if earlier.starts_over_at(step.event) { return false }
  earlier.reply_in(step.event) == :accept or earlier.has_accepted()
}

// The highest sequence in any report for the latest command.
spec fn History.highest_sequence(self) -> Int? {
  :then(earlier, step) = self else return none
  if earlier.starts_over_at(step.event) { return none }
  :position(sequence, _) = earlier.reply_in(step.event) else return earlier.highest_sequence()
  max(sequence, earlier.highest_sequence() else sequence)
}

// The position, if this event reports one that's newer than any before it.
spec fn History.new_position_in(self, event: Event) -> Position? {
  :position(sequence, position) = @reply_in(event) else return none
  if @highest_sequence() is some(highest) and sequence <= highest { none } else { position }
}

// The valve has accepted its latest command, and its newest report since then says closed. It
// hasn't reconnected or been cut off since.
spec fn History.reads_closed(self) -> Bool {
  :then(earlier, step) = self else return false
  if step.event is :valve_connected | :valve_cut_off { return false }
  position = earlier.new_position_in(step.event) else return earlier.reads_closed()
  position is :closed and earlier.has_accepted()
}

// ## What the meter has said

spec data Question { challenge: Challenge, since: MonotonicTime }
spec data Answer { flow: Flow, at: MonotonicTime }

// The reading that the meter owes. It's asked as the valve closes, and a second after each answer.
spec fn History.question(self) -> Question? {
  :then(earlier, step) = self else return none
  asked_now = Question { challenge: step.fresh, since: step.now }
  if not @reads_closed() { return none }
  if not earlier.reads_closed() { return asked_now }
  if earlier.question() is some(owed) {
    match step.event {
      :meter_connected => Question { ..owed, challenge: step.fresh }
      :meter_replied(echo, _) if echo == owed.challenge => none
      else => owed
    }
  } else {
    has_paused = earlier.last_answer() is some(answer) and step.now >= answer.at + 1s
    if step.event is :time_passed and has_paused { asked_now } else { none }
  }
}

spec fn History.last_answer(self) -> Answer? {
  :then(earlier, step) = self else return none
  if step.event is :meter_replied(echo, flow) and earlier.question()?.challenge == echo {
    Answer { flow, at: step.now }
  } else {
    earlier.last_answer()
  }
}

// ## Evidence that the water is off

// The valve read closed when this challenge was made, and has ever since. In that time the meter
// hasn't reconnected, or answered it.
spec fn History.is_open_question(self, challenge: Challenge) -> Bool {
  :then(earlier, step) = self else return false
  if not @reads_closed() { return false }
  if step.fresh == challenge { return true }
  if step.event is :meter_connected { return false }
  if step.event is :meter_replied(echo, _) and echo == challenge { return false }
  earlier.is_open_question(challenge)
}

// The last thing that happened is that the meter answered such a challenge with zero.
pub spec fn History.shows_water_is_off(self) -> Bool {
  self is :then(earlier, step)
    and step.event is :meter_replied(echo, 0)
    and earlier.is_open_question(echo)
}

// ## Time

pub spec fn History.start(self) -> MonotonicTime {
  match self {
    :requested(_, _, now) => now
    :then(earlier, _) => earlier.start()
  }
}

// When the last thing happened.
pub spec fn History.end(self) -> MonotonicTime {
  if self is :then(_, step) { step.now } else { @start() }
}

// Everything so far happened before this time.
pub spec fn History.is_before(self, time: MonotonicTime) -> Bool {
  :then(earlier, step) = self else return true
  step.now < time and earlier.is_before(time)
}

spec fn History.first_closed_at(self) -> MonotonicTime? {
  :then(earlier, step) = self else return none
  earlier.first_closed_at() else if @reads_closed() { step.now } else { none }
}

// When the valve came to read closed, if it has done so without a break ever since.
spec fn History.closed_since(self) -> MonotonicTime? {
  :then(earlier, step) = self else return none
  if not @reads_closed() { return none }
  earlier.closed_since() else step.now
}

pub spec fn History.draining_time(self) -> Duration {
  match self {
    :requested(_, draining_time, _) => draining_time
    :then(earlier, _) => earlier.draining_time()
  }
}

// The valve has 60 seconds to close. Then the flow has the draining time to stop, or as much of it
// as comes within 90 seconds of the request.
spec fn History.closing_or_draining_deadline(self) -> MonotonicTime {
  closed = @first_closed_at() else return @start() + 60s
  min(closed + @draining_time(), @start() + 90s)
}

// When the valve last said something new, or came to owe a reply by starting over.
spec fn History.valve_quiet_since(self) -> MonotonicTime {
  :then(earlier, step) = self else return @start()
  restarts = if earlier.starts_over_at(step.event) {
    earlier.reads_closed()
  } else if earlier.has_accepted() {
    earlier.new_position_in(step.event) is not none
  } else {
    @has_accepted()
  }

  if restarts { step.now } else { earlier.valve_quiet_since() }
}

spec fn History.is_valve_late(self, time: MonotonicTime) -> Bool {
  not @reads_closed() and time >= @valve_quiet_since() + 10s
}

spec fn History.is_meter_late(self, time: MonotonicTime) -> Bool {
  @question() is some(owed) and time >= owed.since + 10s
}

// The last reading, if it came no more than 11 seconds before the draining time is up.
spec fn History.recent_flow(self) -> Flow? {
  answer = try @last_answer()
  if @closing_or_draining_deadline() <= answer.at + 11s { answer.flow } else { none }
}

// The outcome waits past the draining time for a reading that's owed, if there's no recent one.
spec fn History.awaits_reading(self) -> Bool { @question() is not none and @recent_flow() is none }

// But it doesn't wait past 90 seconds from the request.
spec fn History.time_up_at(self) -> MonotonicTime {
  if @awaits_reading() { @start() + 90s } else { @closing_or_draining_deadline() }
}

spec fn History.is_time_up(self, time: MonotonicTime) -> Bool { time >= @time_up_at() }

pub spec fn History.has_timed_out(self, time: MonotonicTime) -> Bool {
  @is_time_up(time) or @is_valve_late(time) or @is_meter_late(time)
}

// At the last step, the valve had owed a reply for 10 seconds.
pub spec fn History.shows_valve_is_quiet(self) -> Bool {
  self is :then(before, step) and before.is_valve_late(step.now)
}

// At the last step, a reading had been due for 10 seconds. One is due once it's asked for, or a
// second after the last.
pub spec fn History.shows_meter_is_quiet(self) -> Bool {
  :then(before, step) = self else return false
  if before.question() is not none { return before.is_meter_late(step.now) }
  before.reads_closed() and before.last_answer() is some(answer) and step.now >= answer.at + 11s
}

// The valve had read closed for the 10 seconds before the last step, or before the 90 seconds ran
// out, if the step came later.
pub spec fn History.shows_valve_stayed_closed(self) -> Bool {
  self is :then(before, step)
    and before.closed_since() is some(since)
    and since + 10s <= min(step.now, @start() + 90s)
}

// At the last step, the whole draining time had passed since the valve first read closed.
pub spec fn History.shows_pipe_had_its_time(self) -> Bool {
  @first_closed_at() is some(closed) and @end() >= closed + @draining_time()
}

// ## Outcomes

// Whether the last step is one that ends a shutoff with this outcome.
pub spec fn History.ends_as(self, outcome: Outcome) -> Bool {
  :then(before, step) = self else return false
  is_in_time = not before.has_timed_out(step.now)

  // A device isn't blamed for its silence after the time is up.
  until = min(step.now, before.time_up_at())
  was_valve_late = before.is_valve_late(until)
  was_meter_late = before.is_meter_late(until)
  is_time_up = before.is_time_up(step.now) and not was_valve_late and not was_meter_late
  recent_flow = before.recent_flow()

  // If the 90 seconds don't let the meter have its time, a valve that has stayed closed is spared.
  is_spared = before.awaits_reading() and @shows_valve_stayed_closed()
  deciding_flow = if is_spared { before.last_answer()?.flow } else { recent_flow }

  match outcome {
    :confirmed => is_in_time
      and before.question() is some(owed)
      and step.event == :meter_replied(owed.challenge, 0)
    :refused(reason) => is_in_time and before.reply_in(step.event) == :refuse(reason)
    :valve_silent => was_valve_late
    :valve_not_closed =>
      is_time_up and (not before.reads_closed() or (before.awaits_reading() and not is_spared))
    :meter_silent => was_meter_late
      or (is_time_up
        and before.reads_closed()
        and before.question() is none
        and recent_flow is none)
    :still_flowing(flow) =>
      is_time_up and before.reads_closed() and deciding_flow == flow and flow != 0
  }
}

// No outcome can stand for another.
pub proof fn outcomes_differ(history: History, a: Outcome, b: Outcome) {
  require history.ends_as(a), history.ends_as(b)
  claim a == b
}

// ## The proof

// What a running shutoff's fields have to do with its history.
pub spec fn Shutoff.follows(self, history: History) -> Bool {
  @command == history.command()
    and (@stage is not :commanded) == history.has_accepted()
    and @last_sequence == history.highest_sequence()
    and (@stage is :measuring(_) | :pausing) == history.reads_closed()
    and (if @stage is :measuring(asked) { history.is_open_question(asked) } else { true })
    and (if history.reads_closed() { history.closed_since() == @last_closed_at } else { true })
    and @first_closed_at == history.first_closed_at()
    and @last_reading?.flow == history.last_answer()?.flow
    and @last_reading?.at == history.last_answer()?.at
    and match @stage {
      :measuring(asked) => history.question() is some(owed)
        and asked == owed.challenge
        and @stage_deadline == owed.since + 10s
        and (owed.since == @last_closed_at or @last_reading is not none)
      :pausing => history.question() is none
        and history.last_answer() is some(answer)
        and @stage_deadline == answer.at + 1s
      else => @stage_deadline == history.valve_quiet_since() + 10s
    }
    and @draining_time == history.draining_time()
    and @closing_deadline == history.start() + 60s
    and @answer_deadline == history.start() + 90s
    and (if history.first_closed_at() is some(closed) {
      closed < history.start() + 60s
    } else {
      true
    })
}
