// Handles one connection: it signs the client in, reads each frame, and sends what the client is
// owed.
import net
import shared_state
import tasks
import server/auth
import server/auth_throttle
import server/config
import server/credentials
import server/listener
import ./frames
import ./hub { Hub, Shared }
import ./protocol { FromClient, FromServer, GoodbyeReason }
import ./sessions { Session, SessionId, Sessions }
import ./site { Member, Role }

pub const options: listener.Options = listener.Options {
  idle_timeout: 10s,
  request_read_timeout: 10s,
  shutdown_timeout: 4s,
  files_per_connection: 0,
}

// How much of a shutdown an operator has to read the news that she's owed.
const catch_up_time = 3400ms

pub fn handle_connection(edit connection: listener.Connection, tokens: config.Tokens) {
  // A client only ever acts as the owner of the token that it signed in with, and on what it sent.
  claim before Hub.connect(member: member) { is_signed_in(member) }
  claim before Hub.receive(session: session) { is_signed_in(session.member) }
  claim before Hub.cut_off(device: device) { is_signed_in(device.member) }
  claim before Hub.receive(message: message) {
    last take_message returned some(taken) and taken == message
  }

  // Apart from a goodbye, it's only sent what the Hub left for its session.
  claim before FromServer.frame(message) {
    message is :goodbye(_)
      or any Sessions.take_messages(id: id) returned messages {
        messages.has(message) and any Hub.connect returned session { session.id == id }
      }
  }

  {
    member = sign_in(edit connection, tokens)
    converse(edit connection, member)
  } catch GoodbyeReason(reason) {
    connection.send(protocol.goodbye(reason).frame())
    connection.flush()
    connection.mark_idle()

    // If this returned, the listener would keep the client's place for as long as 8 s while it went
    // on sending, and a crowd of such clients would shut the operators out.
    fail listener.EndReason.closed
  }
}

// The token check named this member, and so did the throttle on guesses.
spec fn is_signed_in(member: Member) -> Bool {
  any owner_of returned some(owner) { member == owner }
    and any auth_throttle.attempt<Member> returned :valid(admitted) { member == admitted }
}

fn sign_in(edit connection: listener.Connection, tokens: config.Tokens) -> Member {
  connection.mark_idle()
  :hello(hello) = read_message(edit connection) else fail GoodbyeReason.not_signed_in
  source = auth_throttle.from_conn(connection.socket).unless_long_token_text(hello.token)
  match auth_throttle.attempt(source, () => owner_of(hello.token, tokens)) {
    :valid(member) => member
    :invalid => fail GoodbyeReason.bad_token
    :try_later => fail GoodbyeReason.try_later
  }
}

// A token that has no role is no good, whatever other tokens its owner has.
fn owner_of(token: Str, tokens: config.Tokens) -> Member? {
  claim if result is some(member) {
    last auth.by_token returned :known(owner)
      and member.name == owner.caller_id
      and member.role.code == owner.role
  }

  // `any_from_text` leaves it to the caller to throttle guesses, as `sign_in` does.
  :known(owner) = auth.by_token(credentials.any_from_text(token), tokens) else return none
  Member { name: owner.caller_id, role: try Role.all.first_where(role => role.code == owner.role) }
}

// However the connection ends, even in a panic, its SignedIn is dropped and the session is closed.
unique type SignedIn { session: Session } cleanup sign_out(session)

fn sign_out(session: Session) {
  shared_state.change(Shared, (hub, _) => hub.sessions.close(session))
}

fn converse(edit connection: listener.Connection, member: Member) {
  client = SignedIn {
    session: shared_state.change(Shared, (hub, tx) => hub.connect(edit tx, member)),
  }

  session = client.session
  if member.role is :operator { return serve_operator(edit connection, session) }

  // A device can sign in as often as it likes, so its old connections mustn't keep their places
  // while they wait for it to read. Being replaced cuts short any wait, and its goodbye has none.
  tasks.cancel_when(
    () => serve_device(edit connection, session),
    () => _ = sessions.replacement_of(session.id).wait_until(() => is_replaced(session.id)),
  ) catch failure {
    connection.write_timeout = 0s
    if is_replaced(session.id) { fail GoodbyeReason.replaced }
    fail failure
  }
}

fn is_replaced(id: SessionId) -> Bool {
  shared_state.read(Shared, hub => hub.sessions.is_replaced(id))
}

type Ending = goodbye(GoodbyeReason) | other(listener.EndReason)

// Commands and news each have a task, so that a command never waits for the news to be read. If the
// commands end first, the connection lasts until their replies have been sent.
fn serve_operator(edit connection: listener.Connection, operator: Session) {
  socket = connection.socket
  (ending, _) = tasks.all(
    () => {
      why = read_commands(edit connection, operator)
      shared_state.change(Shared, (hub, tx) => hub.sessions.finish(edit tx, operator.id))
      why
    },
    () => with_time_to_finish(() => send_news(socket, operator.id)),
  )

  match ending {
    :goodbye(reason) => fail reason
    :other(reason) => fail reason
  }
}

// A shutdown cancels a connection that's between commands at once, even if it's behind on its news.
fn with_time_to_finish<E>(work: fn() fails E) fails E {
  tasks.uncanceled(forever, () => tasks.cancel_when(work, () => {
    _ = Signal.wait_for_term()
    _ = tasks.sleep(catch_up_time)
  }))
}

fn read_commands(edit connection: listener.Connection, operator: Session) -> Ending {
  connection.idle_timeout = forever
  {
    // The news needs its turns too, or a flood of commands would put even a fast reader behind.
    while tasks.yield_now() {
      connection.mark_idle()
      message = read_message(edit connection)
      shared_state.change(Shared, (hub, tx) => hub.receive(edit tx, operator, message))
    }

    Ending.other(:draining)  // If it was the news that ended, its own failure is reported.
  } catch failure {
    match failure {
      GoodbyeReason(reason) => :goodbye(reason)
      listener.EndReason(reason) => :other(reason)
    }
  }
}

fn send_news(socket: net.ConnId, id: SessionId) {
  while sessions.news_for(id).wait_until(() => has_news(id)) {
    outgoing = shared_state.change(Shared, (hub, _) => hub.sessions.take_messages(id))
    if outgoing.is_empty() { return }
    bytes = outgoing.flat_map(message => message.frame())
    written = tasks.idle_write_timeout(options.write_timeout, () => Net.write(socket, bytes))
    if written is not :sent { fail listener.EndReason.aborted }
  }
}

fn has_news(id: SessionId) -> Bool { shared_state.read(Shared, hub => hub.sessions.has_news(id)) }

// A device only answers what it's sent, so one that doesn't read can wait to be heard.
fn serve_device(edit connection: listener.Connection, session: Session) {
  id = session.id
  loop {
    outgoing = shared_state.change(Shared, (hub, _) => hub.sessions.take_messages(id))
    for message in outgoing { connection.send(message.frame()) }

    connection.mark_idle()  // A shutdown doesn't wait for a connection that is between messages.
    if hear_device(edit connection, session) { continue }
    if listener.is_draining() { fail listener.EndReason.draining }

    // A device may only listen for months. TCP keepalive drops a dead one.
    _ = connection.wait_for_more_input_or(sessions.news_for(id), forever, () => has_news(id))
  }
}

// Returns false if no whole message has arrived. If the device is to be cut off for this one, its
// shutoff hears of that now, since the goodbye may take a while.
fn hear_device(edit connection: listener.Connection, device: Session) -> Bool fails GoodbyeReason {
  claim fails == (Hub.cut_off(device: device) called)

  {
    message = take_message(edit connection) else return false
    shared_state.change(Shared, (hub, tx) => hub.receive(edit tx, device, message))
    true
  } catch reason {
    shared_state.change(Shared, (hub, tx) => hub.cut_off(edit tx, device))
    fail reason
  }
}

fn read_message(edit connection: listener.Connection) -> FromClient {
  loop {
    if take_message(edit connection) is some(message) { return message }
    connection.fill_buffer()
  }
}

// Takes the next message from the input, if all of it has arrived.
fn take_message(edit connection: listener.Connection) -> FromClient? {
  match frames.front(connection.buffered()) {
    :partial => none
    :too_long => fail GoodbyeReason.too_long
    :whole(body) => {
      message = protocol.parse(body) else fail GoodbyeReason.bad_message
      connection.skip(frames.header_size + body.size)
      message
    }
  }
}

// The listener calls this whenever a connection ends.
pub fn send_goodbye(socket: net.Conn, end: listener.EndReason) {
  reason: GoodbyeReason = match end {
    :full => :try_later
    :idle => :too_slow
    :draining => :shutting_down
    :too_long => :too_long
    :stopped(_) | :closed | :aborted => return
  }

  _ = Net.write(socket, protocol.goodbye(reason).frame())
}
