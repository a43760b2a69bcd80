// Handles one connection, from its sign-in to its end.
part talk/signing_in, talk/reading, talk/operator, talk/device, talk/ending

import net
import shared_state
import tasks
import server/auth
import server/auth_throttle
import server/config
import server/credentials
import server/listener
import ./frames
import ./hub { Hub, Shared }
import ./protocol { FromClient, FromServer, GoodbyeReason }
import ./sessions { Session, SessionId, Sessions }
import ./site { Member, Role }

const shutdown_time = 4s

// The listener keeps this much of a shutdown for goodbyes (listener.Options.shutdown_timeout).
const last_message_time = 600ms

pub const options: listener.Options = listener.Options {
  idle_timeout: 10s,
  request_read_timeout: 10s,
  shutdown_timeout: shutdown_time,
  files_per_connection: 0,
}

pub fn handle_connection(edit connection: listener.Connection, tokens: config.Tokens) {
  // A client only ever acts as the owner of the token that it signed in with, and on what it sent.
  claim before Hub.connect(member: member) { is_signed_in(member) }
  claim before Hub.receive(session: session) { is_signed_in(session.member) }
  claim before Hub.cut_off(device: device) { is_signed_in(device.member) }
  claim before Hub.receive(message: message) {
    last take_message returned some(taken) and taken == message
  }

  // Apart from a goodbye, it's only sent what the Hub left for its session.
  claim before FromServer.frame(message) {
    message is :goodbye(_)
      or any Sessions.take_messages(id: id) returned messages {
        messages.has(message) and any Hub.connect returned session { session.id == id }
      }
  }

  {
    member = sign_in(edit connection, tokens)
    converse(edit connection, member)
  } catch GoodbyeReason(reason) {
    hang_up(edit connection, reason)
  }
}

// However the connection ends, even in a panic, its SignedIn is dropped and the session is closed.
unique type SignedIn { session: Session } cleanup sign_out(session)

fn sign_out(session: Session) {
  shared_state.change(Shared, (hub, _) => hub.sessions.close(session))
}

fn converse(edit connection: listener.Connection, member: Member) {
  client = SignedIn {
    session: shared_state.change(Shared, (hub, tx) => hub.connect(edit tx, member)),
  }

  match member.role {
    :operator => serve_operator(edit connection, client.session)
    :valve | :meter => serve_device(edit connection, client.session)
  }
}

fn has_news(id: SessionId) -> Bool { shared_state.read(Shared, hub => hub.sessions.has_news(id)) }
