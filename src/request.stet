// An operator's request for a shutoff, and what operators are shown of it.
import uuid
import ./protocol { State, Status }
import ./sessions { SessionId }
import ./shutoff { Outcome, Shutoff }

pub data Request {
  id: uuid.Uuid,  // This isn't a challenge, since operators never see those.
  valve: Text,
  requested_at: Moment,
  shutoff: Shutoff,
  watchers: List<SessionId>,
}

pub fn Request.status(self) -> Status {
  Status {
    valve: @valve,
    request: @id,
    requested_at: @requested_at,
    state: state_of(@shutoff),
    final: not @shutoff.is_running(),
    flow: @shutoff.last_flow,
    reason: if @shutoff.stage is :ended(:refused(reason)) { reason } else { none },
  }
}

fn state_of(shutoff: Shutoff) -> State {
  match shutoff.stage {
    :commanded => :commanded
    :accepted => :accepted
    :open => :open
    :closing => :closing
    :measuring(_) | :pausing => :measuring
    :ended(outcome) => final_state(outcome)
  }
}

table final_state(outcome: Outcome) -> State {
  :confirmed        => :confirmed
  :refused(_)       => :refused
  :valve_silent     => :valve_silent
  :valve_not_closed => :valve_not_closed
  :meter_silent     => :meter_silent
  :still_flowing(_) => :still_flowing
}
