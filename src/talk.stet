// Handles one connection.
import error
import net
import tasks
import server/config
import server/listener { Connection }
import server/rate
import ./drawing { StrokeId }
import ./history { History }
import ./paint { Ration }
import ./painters { Painters }
import ./places { Group, Place }
import ./protocol { Reply, Request }
import ./refusal { Refusal }
import ./requests
import ./roles { Role }
import ./seats { Seat }
import ./state { database }
import ./striker { Holdups }
import ./strikes
import ./updates
import ./view { View }

// How long a new caller has to sign in or watch.
const time_to_decide = 10s

const full_warnings = rate.Rate { name: "warnings of a full server", n: 1, per: 1m }

pub const options: listener.Options = listener.Options {
  idle_timeout: 5m,
  request_read_timeout: 30s,
  shutdown_timeout: 4s,
  behind_proxy: true,  // Or a limit by address shuts out a moderator who shares the onlookers'.
  evict_when_full: :never,  // src/seats.stet decides who makes way.
  files_per_connection: 0,
}

// The most is while a whole region's tiles are being sent.
pub const memory_per_seat = 512 << 10

// `epoch` is new at each start. The data may have been restored from a backup in between, and then
// the version of a tile that a client has kept would stand for a different picture.
pub data Setup { moderators: config.Tokens, ration: Ration, epoch: u64 }

type Session {
  seat: Seat,
  let_in_at: MonotonicTime,
  role: Role = :visitor,
  view: View? = none,
  place: Place? = none,
  last_stroke: StrokeId? = none,  // what UNDO would take back
}
  // Each onlooker and painter holds a place in their own group, and nobody else holds one.
  claim match @role {
    :visitor if @view is not none => @place?.group == Group.onlookers
    :painter(badge) => @place?.group == Group.painter(badge)
    :visitor | :moderator(_) => @place is none
  }

// Whether the caller has yet to sign in or watch.
fn Session.is_undecided(self) -> Bool { @role is :visitor and @view is none }

// Runs a read or a write, and ends the connection if an undecided caller's time runs out or they
// lose their seat.
fn Session.in_time<T: Owned>(self, transfer: fn() -> T fails listener.EndReason) -> T {
  if not @is_undecided() { return transfer() }
  time_left = @let_in_at + time_to_decide - Clock.monotonic()

  // A busy caller may never make it wait.
  if time_left <= 0s or @seat.is_lost() { fail listener.EndReason.idle }
  tasks.cancel_when(
    () => tasks.limit_waits(time_left, transfer),
    () => @seat.wait_until_lost(),
  ) catch :draining {
    // The listener takes any canceled read for a shutdown, and would be slow to close.
    fail if @seat.is_lost() { listener.EndReason.idle } else { listener.EndReason.draining }
  }
}

pub fn handle_connection(edit connection: Connection, setup: Setup) {
  seat = seats.take_seat() else turn_away(edit connection)
  var session = Session { seat, let_in_at: Clock.monotonic() }
  connection.mark_idle()
  if session.in_time(() => connection.read_exact(protocol.greeting.size)) != protocol.greeting {
    session.send(edit connection, :refused(:malformed))
    hang_up(edit connection)
  }

  session.send(edit connection, :hello(setup.ration, setup.epoch))
  loop {
    connection.mark_idle()  // A shutdown doesn't wait for a connection that is between requests.
    if edit session.view is some(view) { updates.follow_until_request(edit connection, edit view) }
    body = session.in_time(() => read_frame(edit connection))
    reply = session.respond(edit connection, setup, protocol.parse(body)) catch e {
      match e {
        Refusal(reason) => Reply.refused(reason)
        listener.EndReason(reason) => fail reason
        error.Error(failure) => {
          Log.line("can't carry out a request: {failure}")
          Reply.refused(if failure.had_no_effect() { :try_later } else { :unconfirmed })
        }
      }
    }

    // A caller who lost their seat while their request was being read isn't told that it worked.
    if not session.is_undecided() and not session.seat.settle() { fail listener.EndReason.idle }

    // Updates go first, so that a reply tells the caller that their view is up to date.
    if edit session.view is some(view) { updates.send_updates(edit connection, edit view) }
    session.send(edit connection, reply)

    // The caller may be speaking another protocol, or guessing tokens.
    if reply is :refused(:malformed | :bad_token) { hang_up(edit connection) }
  }
}

fn turn_away(edit connection: Connection) -> never {
  if rate.spend(full_warnings, "", 1) { Log.line("the server is full, so callers are turned away") }
  connection.send(Reply.refused(:try_later).frame())
  hang_up(edit connection)
}

// After `:idle`, the listener closes a connection within half a second. After a return or `:full`,
// a caller who kept sending could hold one of its spare slots for eight seconds.
fn hang_up(edit connection: Connection) -> never {
  connection.flush()
  connection.mark_idle()
  fail listener.EndReason.idle
}

pub fn send_goodbye(socket: net.Conn, reason: listener.EndReason) {
  if reason is :full { _ = Net.write(socket, Reply.refused(:try_later).frame()) }
}

fn read_frame(edit connection: Connection) -> List<u8> {
  size = connection.read_exact(2).be16(0) else panic("two bytes were read")
  connection.read_exact(size)
}

fn Session.send(self, edit connection: Connection, reply: Reply) {
  @in_time(() => {
    connection.send(reply.frame())
    connection.flush()  // The next request may wait for the disk, or for a whole strike.
  })
}

// ## Requests

fn Session.respond(
  edit self,
  edit connection: Connection,
  setup: Setup,
  request: Request,
) -> Reply {
  // Only a moderator can strike, make a token or read any marks, or is sent the answers.
  spec is_moderator = old @role is :moderator(_)
  claim before strikes.begin(_, _, _, _, _) { is_moderator }
  claim before Painters.enroll(_, _, _, _, _) { is_moderator }
  claim before Painters.replace_token(_, _, _) { is_moderator }
  claim before History.latest_marks(_, _, _) { is_moderator }
  claim before History.marks_in_column(_, _, _) { is_moderator }
  claim if succeeds
      and result is :struck(_) | :enrolled(_) | :marks(_) | :surveyed(_) | :previewed(_) {
    is_moderator
  }

  // A token is only replaced by a request to replace that painter's.
  claim before Painters.replace_token(_, name, _) { request == :replace_token(name) }

  // What's drawn or struck is what was asked for, and a caller only draws under their own badge.
  claim before strikes.begin(_, _, _, target, _) { request == :strike(target) }
  claim before drawing.draw(_, badge, stroke, _, _) {
    old @role == :painter(badge) and request == :draw(stroke)
  }

  // A caller only undoes the stroke that their connection remembers, and under their own badge.
  claim before drawing.undo(_, badge, id) {
    old @role == :painter(badge) and request == :undo and old @last_stroke == id
  }

  // OK means that it was undone.
  claim if succeeds and request is :undo { drawing.undo returned _ }

  // UNDO never reaches back past a stroke that may have been saved.
  // Otherwise it remembers the last stroke that it drew, until that's undone or its role changes.
  claim if request is :draw(_) and fails error.Error(failure) and not failure.had_no_effect() {
    @last_stroke is none
  } else if succeeds and result is :drawn(receipt) {
    @last_stroke == receipt.id
      and any drawing.draw(_, _, _, _, _) returned drawn { drawn == receipt }
  } else if succeeds and (request is :undo or @role != old @role) {
    @last_stroke is none
  } else {
    @last_stroke == old @last_stroke
  }

  // STRUCK is only sent after waiting for the strike that was begun.
  claim if succeeds and result is :struck(_) {
    any requests.begin_strike(_, _) returned id { Session.wait_for_strike(id: id) returned _ }
  }

  // A role only comes from signing in.
  claim @role == old @role
    or (request is :sign_in(token)
      and any roles.role_of(given, _, _) returned role { given == token and role == @role })

  // A request that's refused leaves the caller signed in as they were, and watching if they were.
  claim if fails {
    @role == old @role and (@view is none) == (old @view is none)
  }

  // Someone who's watching can always pan, and a signed-in caller can always watch.
  claim if request is :watch(..) and (old @view is not none or old @role is not :visitor) {
    succeeds
  }

  match request {
    :sign_in(token) => {
      @take_role(roles.role_of(token, connection.socket, setup.moderators))
      :ok
    }
    :check_paint => :paint(requests.check_paint(@role.as_painter(), setup.ration))
    :watch(viewport, held_tiles) => {
      @watch(View(viewport, held_tiles))
      :ok
    }
    :draw(stroke) => {
      receipt = requests.draw(@role.as_painter(), stroke, setup.ration) catch error.Error(failure) {
        if not failure.had_no_effect() { @last_stroke = none }
        fail failure
      }

      @last_stroke = receipt.id
      :drawn(receipt)
    }
    :undo => {
      requests.undo(@role.as_painter(), @last_stroke)
      @last_stroke = none
      :ok
    }
    :enroll(name) => :enrolled(requests.enroll(@role.as_moderator(), name, setup.ration))
    :replace_token(name) => :enrolled(requests.replace_token(@role.as_moderator(), name))
    :inspect(point) => :marks(requests.inspect(@role.as_moderator(), point))
    :strike(target) => {
      id = requests.begin_strike(@role.as_moderator(), target)
      :struck(@wait_for_strike(edit connection, id))
    }
    :survey(query) => :surveyed(requests.survey_area(@role.as_moderator(), query))
    :preview(target) => :previewed(requests.preview_strike(@role.as_moderator(), target))
  }
}

// The old place is only given up once the new one is taken, so that a refusal changes nothing.
fn Session.take_role(edit self, take role: Role) {
  proved require role is not :visitor

  // Neither a moderator nor a caller who repeats their token is refused for want of a place.
  claim if role is :moderator(_) or role == old @role { succeeds }

  if role == @role { return }
  @place = if role is :painter(badge) { places.take_place(:painter(badge)) } else { none }
  @role = role
  @last_stroke = none
}

fn Session.watch(edit self, take view: View) {
  if @is_undecided() { @place = places.take_place(:onlookers) }
  @view = view
}

// Returns how many marks the strike removed. The moderator's own view is kept current meanwhile.
fn Session.wait_for_strike(edit self, edit connection: Connection, id: Str) -> Int {
  // The moderator isn't given a count until the strike is finished.
  claim if succeeds {
    last strikes.outcome(_, asked) returned some(count) and asked == id and count == result
  }

  loop {
    if strikes.outcome(database.state(), id) is some(marks_removed) { return marks_removed }
    if Holdups.is_held_up(id) { fail Refusal.held_up }
    if edit @view is some(view) { updates.send_updates(edit connection, edit view) }
    connection.flush()
    if listener.is_draining() { fail listener.EndReason.draining }
    updates.pause(edit connection)
  }
}
