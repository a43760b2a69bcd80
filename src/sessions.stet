// The clients that are signed in, each with an outbox. Only one task of a session writes to its
// socket, so its messages stay in order and a slow client holds up nobody else.
import shared_state { Queue, Table, Tx, Visitor }
import tasks
import ./protocol { FromServer, GoodbyeReason }
import ./site { Member }

const message_added = tasks.Notify.new()
const session_replaced = tasks.Notify.new()

// That's ten for each valve of the largest site. One request sends no more than about 120.
const max_outbox_size = 100_000

// Messages that have been taken no longer count toward that limit, and go out before a goodbye.
const max_batch_size = 500

pub type SessionId = distinct Int
pub data Session { id: SessionId, member: Member }

// Unless a session is active, it's over: it's told nothing else, and nothing that it says counts.
type Standing =
  | active
  | finishing  // Its commands have ended, and the messages that it has are still sent.
  | dismissed(GoodbyeReason)  // Its messages have been dropped.

data Outbox { messages: Queue<FromServer> = Queue(), standing: Standing = :active }

pub type Sessions {
  outboxes: Table<SessionId, Outbox> = Table(),
  devices: Table<Text, SessionId> = Table(),  // An operator may have several sessions at once.
  opened: Int = 0,
}

pub fn Sessions.new() -> Sessions { Sessions {} }

pub fn Sessions.visit_tables(edit self, edit visitor: Visitor) {
  @outboxes.visit_with_rows(edit visitor, Outbox.visit_tables)
  @devices.visit(edit visitor)
}

fn Outbox.visit_tables(edit self, edit visitor: Visitor) { @messages.visit(edit visitor) }

// What a session's task waits on for `has_news`.
pub fn news_for(id: SessionId) -> tasks.Notify { message_added.derive(Int(id)) }

// What to wait on for `is_replaced`.
pub fn replacement_of(id: SessionId) -> tasks.Notify { session_replaced.derive(Int(id)) }

// A device's new session replaces its old one, which may have died without our noticing.
pub fn Sessions.open(edit self, edit tx: Tx, member: Member) -> Session {
  @opened += 1
  id = SessionId(@opened)
  @outboxes.put(id, Outbox {})
  if member.role is not :operator {
    if @devices.get(member.name) is some(earlier) {
      @dismiss(edit tx, earlier, :replaced)
      tx.wake_all(replacement_of(earlier))
    }

    @devices.put(member.name, id)
  }

  Session { id, member }
}

pub fn Sessions.close(edit self, session: Session) {
  @outboxes.remove(session.id)
  if @devices.get(session.member.name) == session.id { @devices.remove(session.member.name) }
}

pub fn Sessions.is_active(self, id: SessionId) -> Bool {
  @outboxes.get(id) is some(outbox) and outbox.standing is :active
}

pub fn Sessions.is_replaced(self, id: SessionId) -> Bool {
  @outboxes.at(id).standing is :dismissed(:replaced)
}

// Whether the session was finishing, and its last message has now been taken.
pub fn Sessions.is_finished(self, id: SessionId) -> Bool {
  outbox = @outboxes.at(id)
  outbox.standing is :finishing and outbox.messages.is_empty()
}

fn Sessions.dismiss(edit self, edit tx: Tx, id: SessionId, reason: GoodbyeReason) {
  @outboxes.put(id, Outbox { standing: :dismissed(reason) })
  tx.wake_all(news_for(id))
}

// A session that has been dismissed stays so, since it's owed its goodbye.
pub fn Sessions.finish(edit self, edit tx: Tx, id: SessionId) {
  if not @is_active(id) { return }
  @outboxes.at_to_edit(id).standing = :finishing
  tx.wake_all(news_for(id))
}

// Does nothing if the session is over.
pub fn Sessions.tell(edit self, edit tx: Tx, id: SessionId, take message: FromServer) {
  if not @is_active(id) { return }
  if @outboxes.at(id).messages.size() >= max_outbox_size { return @dismiss(edit tx, id, :too_slow) }
  @outboxes.at_to_edit(id).messages.push_back(message)
  tx.wake_all(news_for(id))
}

// Does nothing if the device isn't connected.
pub fn Sessions.tell_device(edit self, edit tx: Tx, name: Str, take message: FromServer) {
  if @devices.get(name) is some(id) { @tell(edit tx, id, message) }
}

// That the session is over counts as news too.
pub fn Sessions.has_news(self, id: SessionId) -> Bool {
  not @is_active(id) or not @outboxes.at(id).messages.is_empty()
}

// Takes the oldest, or fails if the session has been dismissed.
pub fn Sessions.take_messages(edit self, id: SessionId) -> List<FromServer> fails GoodbyeReason {
  edit outbox = @outboxes.at_to_edit(id)
  if outbox.standing is :dismissed(reason) { fail reason }
  var messages = List<FromServer>()
  while messages.size < max_batch_size and outbox.messages.pop_front() is some(message) {
    messages.push(message)
  }

  messages
}

test "a client that falls too far behind is dismissed, and isn't left with a gap" {
  var sessions = Sessions(), tx = Tx.for_test()
  id = sessions.open(edit tx, Member { name: "ann", role: :operator }).id
  for _ in 0..max_outbox_size { sessions.tell(edit tx, id, :pong) }
  expect sessions.is_active(id)
  sessions.tell(edit tx, id, :pong)
  expect sessions.take_messages(id) fails :too_slow
  sessions.finish(edit tx, id)
  expect sessions.take_messages(id) fails :too_slow
}

test "a session that's finishing keeps the messages that it had, and gets no more" {
  var sessions = Sessions(), tx = Tx.for_test()
  id = sessions.open(edit tx, Member { name: "ann", role: :operator }).id
  sessions.tell(edit tx, id, :pong)
  sessions.finish(edit tx, id)
  sessions.tell(edit tx, id, :pong)
  expect not sessions.is_finished(id)
  expect sessions.take_messages(id) == [FromServer.pong] and sessions.is_finished(id)
}
