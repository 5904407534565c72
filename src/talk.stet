// A connection's life, from its greeting to its end, and its deadlines.
import error
import net
import tasks
import server/listener { Connection }
import server/rate
import ./protocol { Reply }
import ./refusal { Refusal }
import ./seats { Seat }
import ./session { Session, Setup }

// How long a stranger has to sign in or watch.
const stranger_time_limit = 10s

const full_warnings = rate.Rate { name: "warnings of a full server", n: 1, per: 1m }

// One connection's stay on the server.
type Visit { seat: Seat, let_in_at: MonotonicTime, session: Session = Session() }

pub fn handle_connection(edit connection: Connection, setup: Setup) {
  seat = seats.take_seat() else turn_away(edit connection)
  var visit = Visit { seat, let_in_at: Clock.monotonic() }
  connection.mark_idle()
  if visit.in_time(() => connection.read_exact(protocol.greeting.size)) != protocol.greeting {
    visit.send(edit connection, :refused(:malformed))
    hang_up(edit connection)
  }

  visit.send(edit connection, :hello(setup.ration, setup.epoch))
  loop {
    connection.mark_idle()  // A shutdown doesn't wait for a connection that is between requests.
    visit.session.follow_until_request(edit connection)
    body = visit.in_time(() => read_frame(edit connection))
    reply = visit.session.respond(edit connection, setup, protocol.parse(body)) catch e {
      match e {
        Refusal(reason) => Reply.refused(reason)
        listener.EndReason(reason) => fail reason
        error.Error(failure) => {
          Log.line("can't carry out a request: {failure}")
          Reply.refused(Refusal.for_failure(failure))
        }
      }
    }

    // A caller who lost their seat while their request was being read isn't told that it worked.
    if not visit.session.is_stranger() and not visit.seat.settle() { fail listener.EndReason.idle }

    // Updates go first, so that a reply tells the caller that their view is up to date.
    visit.session.send_updates(edit connection)
    visit.send(edit connection, reply)

    // The caller may be speaking another protocol, or guessing tokens.
    if reply is :refused(:malformed | :bad_token) { hang_up(edit connection) }
  }
}

fn read_frame(edit connection: Connection) -> List<u8> {
  size = connection.read_exact(2).be16(0) else panic("two bytes were read")
  connection.read_exact(size)
}

fn Visit.send(self, edit connection: Connection, reply: Reply) {
  @in_time(() => {
    connection.send(reply.frame())
    connection.flush()  // The next request may wait for the disk, or for a whole strike.
  })
}

// Runs a read or a write, and ends the connection if a stranger's time runs out or they lose their
// seat.
fn Visit.in_time<T: Owned>(self, transfer: fn() -> T fails listener.EndReason) -> T {
  if not @session.is_stranger() { return transfer() }
  time_left = @let_in_at + stranger_time_limit - Clock.monotonic()

  // A busy caller may never make it wait.
  if time_left <= 0s or @seat.is_lost() { fail listener.EndReason.idle }
  tasks.cancel_when(
    () => tasks.limit_waits(time_left, transfer),
    () => @seat.wait_until_lost(),
  ) catch :draining {
    // The listener takes any canceled read for a shutdown, and would be slow to close.
    fail if @seat.is_lost() { listener.EndReason.idle } else { listener.EndReason.draining }
  }
}

// ## Endings

// Refuses a caller who got one of the listener's slots but no seat, as is usual on a full server.
fn turn_away(edit connection: Connection) -> never {
  if rate.spend(full_warnings, "", 1) { Log.line("the server is full, so callers are turned away") }
  connection.send(Reply.refused(:try_later).frame())
  hang_up(edit connection)
}

// After `:idle`, the listener closes a connection within half a second. After a return or `:full`,
// a caller who kept sending could hold one of its spare slots for eight seconds.
fn hang_up(edit connection: Connection) -> never {
  connection.flush()
  connection.mark_idle()
  fail listener.EndReason.idle
}

// The listener calls this for any connection that doesn't end cleanly. With `:full`, it has refused
// the caller itself, in place of `turn_away`: even its spare slots were taken, or memory was short.
pub fn send_goodbye(socket: net.Conn, reason: listener.EndReason) {
  if reason is :full { _ = Net.write(socket, Reply.refused(:try_later).frame()) }
}
