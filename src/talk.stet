// Handles one connection. A write gets its reply only once it's on disk, and a read sees only
// what's on disk.
import error
import net
import server/auth_throttle
import server/config
import server/listener { Connection }
import server/rules
import server/store
import ./drawing { Stroke }
import ./geometry { Point }
import ./paint { Ration }
import ./painters { Badge, Name }
import ./protocol { Reply, Request }
import ./refusal { Refusal }
import ./state { database }

const max_inspected_marks = 100

pub const options: listener.Options = listener.Options {
  idle_timeout: 5m,
  request_read_timeout: 30s,
  shutdown_timeout: 4s,
  files_per_connection: 0,
}

// What the operator chose at startup.
pub data Setup { moderators: config.Tokens, ration: Ration }

type Moderator { name: Text }
type Role = visitor | painter(Badge) | moderator(Moderator)
type Session { role: Role = :visitor }

pub fn handle_connection(edit connection: Connection, setup: Setup) {
  connection.mark_idle()
  if connection.read_exact(protocol.greeting.size) != protocol.greeting {
    return connection.send(Reply.refused(:malformed).frame())
  }

  connection.send(Reply.hello(setup.ration).frame())
  var session = Session {}
  loop {
    connection.mark_idle()  // A shutdown doesn't wait for a connection that is between requests.
    body = read_frame(edit connection)
    reply = session.respond(edit connection, setup, protocol.parse(body)) catch e {
      match e {
        Refusal(reason) => Reply.refused(reason)
        error.Error(failure) => {
          Log.line("can't carry out a request: {failure}")
          Reply.refused(if failure.had_no_effect() { :try_later } else { :unconfirmed })
        }
      }
    }

    connection.send(reply.frame())

    // The caller may be speaking another protocol, or guessing tokens.
    if reply is :refused(:malformed | :bad_token) { return }
  }
}

pub fn send_goodbye(socket: net.Conn, reason: listener.EndReason) {
  if reason is :full { _ = Net.write(socket, Reply.refused(:try_later).frame()) }
}

fn read_frame(edit connection: Connection) -> List<u8> {
  size = connection.read_exact(2).be16(0) else panic("two bytes were read")
  connection.read_exact(size)
}

// ## Requests

fn Session.respond(
  edit self,
  edit connection: Connection,
  setup: Setup,
  request: Request,
) -> Reply {
  match request {
    :sign_in(token) => {
      @role = role_of(token, connection.socket, setup.moderators)
      :ok
    }
    :check_paint => {
      :paint(database.state().painters.available_paint(@badge(), setup.ration, Clock.now()))
    }
    :draw(stroke) => draw(@badge(), stroke, setup.ration)
    :enroll(name) => enroll(@moderator(), name, setup.ration)
    :inspect(point) => inspect(@moderator(), point)
  }
}

fn Session.badge(self) -> Badge {
  :painter(badge) = @role else fail Refusal.forbidden
  badge
}

fn Session.moderator(self) -> Moderator {
  :moderator(moderator) = @role else fail Refusal.forbidden
  moderator
}

fn role_of(token: Str, socket: net.Conn, moderators: config.Tokens) -> Role {
  if database.state().painters.sign_in(token) is some(badge) { return :painter(badge) }
  match auth_throttle.verify_token_text(socket, token, moderators) {
    :valid(name) => :moderator(Moderator { name })
    :invalid => fail Refusal.bad_token
    :try_later => fail Refusal.try_later
  }
}

fn draw(badge: Badge, stroke: Stroke, ration: Ration) -> Reply {
  receipt = database.change(rules.no_caller(), (state, tx) => {
    drawing.draw(edit state, badge, stroke, ration, tx.now)
  })

  :drawn(receipt)
}

fn enroll(moderator: Moderator, name: Name, ration: Ration) -> Reply {
  token = painters.new_token()
  database.change(rules.no_caller(), (state, tx) => {
    state.painters.enroll(name, token, ration, tx.now)
    tx.log_after_commit("{moderator.name} enrolled {name}")
  })

  :enrolled(token)
}

fn inspect(_moderator: Moderator, point: Point) -> Reply {
  marks = store.read_state(database.state(), state => {
    state.history.latest_marks(point, max_inspected_marks)
  })

  :marks(marks)
}
