// The messages. Each is the body of one frame, and is a JSON object whose "type" names its case.
import json { Json }
import uuid
import ./frames
import ./shutoff { Challenge, Flow, Position }
import ./site { Member, Role }

pub type FromClient =
  | hello(Hello)
  | ping
  | shut_off(Target)
  | watch(Target)
  | keep_off(Target)
  | release(Target)
  | holds
  | accept(Challenged)
  | refuse(Refusal)
  | position(PositionReport)
  | reading(Reading)

pub type FromServer =
  | welcome(Member)
  | pong
  | goodbye(Goodbye)
  | started(Started)
  | rejected(Rejected)
  | status(Status)
  | held(Hold)
  | released(Released)
  | end_of_holds(EndOfHolds)
  | close(Challenged)
  | measure(Challenged)
  | ignored(Challenged)

pub FromClient is Json { tag = :member("type") }
pub FromServer is Json { tag = :member("type") }

// What a client may send once it has signed in.
pub fn FromClient.may_come_from(self, role: Role) -> Bool {
  match self {
    :hello(_) => false
    :ping => true
    :shut_off(_) | :watch(_) | :keep_off(_) | :release(_) | :holds => role is :operator
    :accept(_) | :refuse(_) | :position(_) => role is :valve
    :reading(_) => role is :meter
  }
}

// The server sends these texts on, so they're short enough to fit in a frame however they're
// escaped.
pub type Name = Text where it.size <= site.max_name_size
pub type Explanation = Text where it.size <= 500

pub data Hello { token: Text }
pub data Target { valve: Name }
pub data Challenged { challenge: Challenge }
pub data Refusal { challenge: Challenge, reason: Explanation }
pub data PositionReport { challenge: Challenge, sequence: Int, position: Position }
pub data Reading { challenge: Challenge, flow: Flow }

pub data Started { valve: Text, request: uuid.Uuid }
pub data Rejected { valve: Text, reason: RejectionReason }
pub type RejectionReason = unknown_valve | already_running | no_request | not_held | not_saved

pub data Hold { valve: Name, by: Name, since: Moment }
pub data Released { valve: Text, by: Text }
pub data EndOfHolds { count: Int }

pub data Status {
  valve: Text,
  request: uuid.Uuid,
  requested_at: Moment,
  state: State,
  final: Bool,
  flow: Flow?,    // the meter's latest reading
  reason: Text?,  // why the valve refused
}

pub type State =
  | commanded
  | accepted
  | open
  | closing
  | measuring
  | confirmed
  | refused
  | valve_silent
  | valve_not_closed
  | meter_silent
  | still_flowing

// The last message before the server closes a connection.
pub data Goodbye { reason: GoodbyeReason }

pub type GoodbyeReason =
  | bad_message
  | too_long
  | too_slow
  | not_signed_in
  | bad_token
  | not_allowed
  | replaced
  | try_later
  | shutting_down

pub fn goodbye(reason: GoodbyeReason) -> FromServer { :goodbye(Goodbye { reason }) }

// Reading is strict, since a field that we don't know could change what a message means.
pub fn parse(body: [u8]) -> FromClient? {
  json.decode_strict<FromClient>(body) catch _ { none }
}

pub fn FromServer.frame(self) -> List<u8> { frames.wrap(json.encode(self)) }
