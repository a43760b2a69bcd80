// One shutoff, from its command to its outcome. These rules never wait, and are given the time and
// their random numbers.
//
// The valve is sent a command with a challenge, which all of its replies echo. Once it reads
// closed, the meter is sent a challenge of its own, which is good for one reading. Nobody can know
// that challenge any sooner, so it dates the reading without trusting a device's clock.
must not panic

part history

import uuid

const reply_time = 10s       // How long a device may be quiet while we wait for it.
const closing_time = 60s     // From the request until the valve has to read closed.
const answer_time = 90s      // From the request until its outcome, whatever the devices do.
const steady_time = 10s      // A valve that has read closed for this long is never blamed.
const reading_interval = 1s  // The pause after a reading that shows flow.

// How long a reading says that water is still running: until the next one is due.
const reading_lifetime = reading_interval + reply_time

pub type Challenge = uuid.Uuid
pub type Position = open | closing | closed

// Milliliters a minute. It's negative if the water runs backward.
pub type Flow = Int

pub data Measurement { flow: Flow, at: MonotonicTime }

pub type ValveReply = accept | refuse(reason: Text) | position(sequence: Int, position: Position)

pub type Event =
  | valve_replied(echo: Challenge, reply: ValveReply)
  | meter_replied(echo: Challenge, flow: Flow)
  | valve_connected
  | valve_cut_off  // for what it sent
  | meter_connected
  | time_passed

pub type Outcome =
  | confirmed
  | refused(reason: Text)
  | valve_silent
  | valve_not_closed
  | meter_silent
  | still_flowing(Flow)

pub type Stage =
  | commanded  // The valve has yet to accept.
  | accepted
  | open
  | closing
  | measuring(Challenge)  // The valve reads closed, and the meter has been sent this challenge.
  | pausing  // The valve reads closed, but there was flow. The meter will be asked again.
  | ended(Outcome)

pub type Shutoff {
  pub readonly stage: Stage = :commanded,
  pub readonly command: Challenge,
  pub readonly last_sequence: Int? = none,  // of the position reports for this command
  pub readonly last_reading: Measurement? = none,
  draining_time: Duration,  // from when the valve first reads closed until the flow has to be zero
  first_closed_at: MonotonicTime? = none,  // when the valve first came to read closed
  last_closed_at: MonotonicTime? = none,  // when it last did, after a break or for the first time
  stage_deadline: MonotonicTime,  // when the awaited device is silent, or the pause is over
  closing_deadline: MonotonicTime,  // when the valve has to have first read closed
  answer_deadline: MonotonicTime,  // when the operator has to have the outcome
}
  // A zero reading ends it, so water is never said to be running at a flow of zero.
  claim if @last_reading?.flow == 0 { @stage is :ended(:confirmed) }
  claim @closing_or_draining_deadline() <= @answer_deadline

pub fn Shutoff.new(command: Challenge, draining_time: Duration, now: MonotonicTime) -> Shutoff {
  Shutoff {
    command,
    draining_time,
    stage_deadline: now + reply_time,
    closing_deadline: now + closing_time,
    answer_deadline: now + answer_time,
  }
}

pub fn Shutoff.is_running(self) -> Bool { @stage is not :ended(_) }

// Whether the shutoff has something to do on :time_passed.
pub fn Shutoff.is_due(self, now: MonotonicTime) -> Bool {
  @is_running() and now >= min(@stage_deadline, @next_limit().at)
}

// Returns false if the event was ignored. `fresh` has to be a challenge that has never been used.
pub fn Shutoff.apply(edit self, event: Event, now: MonotonicTime, fresh: Challenge) -> Bool {
  spec was = old @stage
  spec closing_or_draining = (old self).closing_or_draining_deadline()
  spec is_in_time = now < (old self).next_limit().at and now < old @stage_deadline

  // The answer is due before the device that we're waiting for has had its time.
  spec is_cut_short = old @answer_deadline <= now and old @answer_deadline < old @stage_deadline

  // **Confirming.** It takes a timely zero that echoes the meter's challenge, and that's enough.
  claim if was is not :ended(_) {
    (@stage is :ended(:confirmed))
      == (is_in_time and was is :measuring(asked) and event == :meter_replied(asked, 0))
  }

  // **Finality.** An outcome never changes.
  claim if was is :ended(_) { identical(self, old self) }

  // **Stray replies.** One that doesn't echo the current challenge does nothing, and buys no time.
  claim if is_in_time and event is :valve_replied(echo, _) and echo != old @command {
    identical(self, old self)
  }

  claim if is_in_time and event is :meter_replied(echo, _) and was != :measuring(echo) {
    identical(self, old self)
  }

  // **Reopening.** A newer report that the valve isn't closed withdraws the meter's challenge, and
  // a report that isn't newer does nothing.
  claim if event is :valve_replied(echo, :position(sequence, position)) and echo == old @command {
    if old @last_sequence is some(last) and sequence <= last {
      not is_in_time or identical(self, old self)
    } else {
      position is :closed or @stage is not :measuring(_) | :pausing
    }
  }

  // The newest report is remembered until a newer one comes, or the valve starts over.
  claim match event {
    :valve_replied(_, :position(sequence, _)) if result => @last_sequence == sequence
    :valve_replied(echo, :position(sequence, _))
      if was is :commanded and is_in_time and echo == old @command =>
        @last_sequence == max(sequence, old @last_sequence else sequence)
    :valve_connected => true
    :valve_cut_off if was is :measuring(_) | :pausing => true
    else => @last_sequence == old @last_sequence
  }

  // **Blame.** A failure names the party that we were waiting for, and the limit that ran out
  // first.
  claim if was is not :ended(_) and @stage is :ended(outcome) {
    match outcome {
      :confirmed => true
      :refused(reason) => event == :valve_replied(old @command, :refuse(reason))
      :valve_silent => old @stage_deadline <= min(now, closing_or_draining)
        and was is :commanded | :accepted | :open | :closing
      :valve_not_closed if was is :measuring(_) => is_cut_short
      :valve_not_closed => closing_or_draining <= now
        and closing_or_draining < old @stage_deadline
        and was is :commanded | :accepted | :open | :closing
      :meter_silent => not is_in_time and was is :measuring(_) | :pausing
      :still_flowing(flow) => now >= closing_or_draining
        and was is :measuring(_) | :pausing
        and flow != 0
        and @last_reading is some(reading)
        and reading.flow == flow
        and (closing_or_draining <= reading.at + 11s
          or (is_cut_short and @last_closed_at is some(since) and since + 10s <= @answer_deadline))
    }
  }

  if not @is_running() { return false }

  // Look at the time first, so that a late reply can't win a race with the timer.
  limit = @next_limit()
  if now >= limit.at {
    @stage = :ended(limit.outcome)
    return false
  }

  match event {
    :valve_replied(echo, reply) => echo == @command and @hear_valve(reply, now, fresh)
    :meter_replied(echo, flow) => {
      if @stage != :measuring(echo) { return false }
      @hear_meter(flow, now)
      true
    }
    :valve_connected => {
      @command_again(now, fresh)
      true
    }
    :valve_cut_off => {
      // It may have been trying to say that it had reopened.
      if not @reads_closed() { return false }
      @command_again(now, fresh)
      true
    }
    :meter_connected => {
      // Connecting isn't an answer, so it buys no time.
      if @stage is :measuring(_) { @stage = :measuring(fresh) }
      true
    }
    :time_passed => {
      if @stage is :pausing and now >= @stage_deadline { @wait_in(:measuring(fresh), now) }
      true
    }
  }
}

fn Shutoff.reads_closed(self) -> Bool { @stage is :measuring(_) | :pausing }

// ## Time limits

// When a shutoff's time runs out, and how it then ends.
data Limit { at: MonotonicTime, outcome: Outcome }

// The limit that will end a running shutoff, unless an event comes first.
fn Shutoff.next_limit(self) -> Limit {
  deadline = @closing_or_draining_deadline()
  if not @reads_closed() {
    return @unless_silent_first(:valve_silent, Limit { at: deadline, outcome: :valve_not_closed })
  }

  if @stage is :pausing {
    // The meter hasn't been asked again. If its reading is too old, the timer was held up.
    return @leak_limit() else Limit { at: deadline, outcome: :meter_silent }
  }

  // With no recent reading, the one that the meter owes will decide, even after the draining time.
  @unless_silent_first(:meter_silent, @leak_limit() else @answer_limit())
}

// The draining time counts from the first closing, or a valve that kept reopening could put it off
// forever. The operator's answer doesn't wait for a pipe that's slow to drain.
fn Shutoff.closing_or_draining_deadline(self) -> MonotonicTime {
  closed_at = @first_closed_at else return @closing_deadline
  min(closed_at + @draining_time, @answer_deadline)
}

// The device that owes a reply is blamed if its own time is up no later than the other limit.
fn Shutoff.unless_silent_first(self, take silence: Outcome, take other: Limit) -> Limit {
  if @stage_deadline <= other.at { Limit { at: @stage_deadline, outcome: silence } } else { other }
}

// The end of the draining time, if the last reading will still say that water is running then. A
// valve that reopens or reconnects restarts the meter's time, so that reading may be too old.
fn Shutoff.leak_limit(self) -> Limit? {
  reading = try @last_reading
  deadline = @closing_or_draining_deadline()
  if deadline > reading.at + reading_lifetime { return none }
  Limit { at: deadline, outcome: :still_flowing(reading.flow) }
}

// The answer falls due while the meter still has time. If the valve has stayed closed, the meter
// has answered since, and that reading decides. Otherwise the valve closed too late to be measured.
fn Shutoff.answer_limit(self) -> Limit {
  has_stayed_closed = @last_closed_at is some(since) and since + steady_time <= @answer_deadline
  if has_stayed_closed and @last_reading is some(reading) {
    Limit { at: @answer_deadline, outcome: :still_flowing(reading.flow) }
  } else {
    Limit { at: @answer_deadline, outcome: :valve_not_closed }
  }
}

// ## Moving between stages

fn Shutoff.wait_in(edit self, take stage: Stage, now: MonotonicTime) {
  proved require @is_running()

  @stage = stage
  @stage_deadline = now + reply_time
}

// A valve that reconnects may have missed its command, or rebooted and moved, so nothing that it
// said before counts. It only gets more time if it didn't owe us a reply.
fn Shutoff.command_again(edit self, now: MonotonicTime, fresh: Challenge) {
  proved require @is_running()

  if @reads_closed() { @stage_deadline = now + reply_time }
  @stage = :commanded
  @command = fresh
  @last_sequence = none
}

fn Shutoff.hear_valve(edit self, reply: ValveReply, now: MonotonicTime, fresh: Challenge) -> Bool {
  proved require @is_running()

  match reply {
    :accept => {
      if @stage is not :commanded { return false }
      @wait_in(:accepted, now)
    }
    :refuse(reason) => @stage = :ended(:refused(reason))
    :position(sequence, position) => {
      if @last_sequence is some(last) and sequence <= last { return false }

      // A report that comes too early doesn't count, but it still makes the ones before it old.
      @last_sequence = sequence
      if @stage is :commanded { return false }
      @hear_position(position, now, fresh)
    }
  }

  true
}

fn Shutoff.hear_position(edit self, position: Position, now: MonotonicTime, fresh: Challenge) {
  proved require @is_running()

  match position {
    :open => @wait_in(:open, now)
    :closing => @wait_in(:closing, now)
    :closed => {
      if @reads_closed() { return }
      @wait_in(:measuring(fresh), now)
      if @first_closed_at is none { @first_closed_at = now }
      @last_closed_at = now
    }
  }
}

fn Shutoff.hear_meter(edit self, flow: Flow, now: MonotonicTime) {
  @last_reading = Measurement { flow, at: now }
  @stage = if flow == 0 { :ended(:confirmed) } else { :pausing }
  @stage_deadline = now + reading_interval
}
