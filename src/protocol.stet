// The messages. Each is the body of one frame, and is a JSON object whose "type" names its case.
import json { Json }
import ./frames
import ./site { Member }

pub type FromClient = hello(Hello) | ping

pub type FromServer = welcome(Member) | pong | goodbye(Goodbye)

pub FromClient is Json { tag = :member("type") }
pub FromServer is Json { tag = :member("type") }

pub data Hello { token: Text }

// The last message before the server closes a connection.
pub data Goodbye { reason: GoodbyeReason }

pub type GoodbyeReason =
  | bad_message
  | too_long
  | too_slow
  | not_signed_in
  | bad_token
  | not_allowed
  | replaced
  | try_later
  | shutting_down

pub fn goodbye(reason: GoodbyeReason) -> FromServer { :goodbye(Goodbye { reason }) }

// Reading is strict, since a field that we don't know could change what a message means.
pub fn parse(body: [u8]) -> FromClient? {
  json.decode_strict<FromClient>(body) catch _ { none }
}

pub fn FromServer.frame(self) -> List<u8> { frames.wrap(json.encode(self)) }
