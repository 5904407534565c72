// A caller's role and view, and the answer to each of their requests.
import error
import server/config
import server/listener { Connection }
import ./drawing { StrokeId }
import ./history { History }
import ./paint { Ration }
import ./painters { Painters }
import ./places { Group, Place }
import ./protocol { Reply, Request }
import ./refusal { Refusal }
import ./requests
import ./roles { Role }
import ./state { database }
import ./striker { Holdups }
import ./strikes
import ./updates
import ./view { View }

// `epoch` is new at each start. The data may have been restored from a backup in between, and then
// the version of a tile that a client has kept would stand for a different picture.
pub data Setup { moderators: config.Tokens, ration: Ration, epoch: u64 }

pub type Session {
  role: Role = :visitor,
  view: View? = none,
  place: Place? = none,
  last_stroke: StrokeId? = none,  // what UNDO would take back
}
  // Each onlooker and painter holds a place in their own group, and nobody else holds one.
  claim match @role {
    :visitor if @view is not none => @place?.group == Group.onlookers
    :painter(badge) => @place?.group == Group.painter(badge)
    :visitor | :moderator(_) => @place is none
  }

pub fn Session.new() -> Session { Session {} }

// Whether the caller has yet to sign in or watch.
pub fn Session.is_stranger(self) -> Bool { @role is :visitor and @view is none }

// Keeps the caller's view current until their next request begins, if they're watching.
pub fn Session.follow_until_request(edit self, edit connection: Connection) {
  if edit @view is some(view) { updates.follow_until_request(edit connection, edit view) }
}

// Brings the caller's view up to date, if they're watching.
pub fn Session.send_updates(edit self, edit connection: Connection) {
  if edit @view is some(view) { updates.send_updates(edit connection, edit view) }
}

// ## Requests

pub fn Session.respond(
  edit self,
  edit connection: Connection,
  setup: Setup,
  request: Request,
) -> Reply {
  // Only a moderator can strike, make a token or read any marks, or is sent the answers.
  spec is_moderator = old @role is :moderator(_)
  claim before strikes.begin(_, _, _, _, _) { is_moderator }
  claim before Painters.enroll(_, _, _, _, _) { is_moderator }
  claim before Painters.replace_token(_, _, _) { is_moderator }
  claim before History.latest_marks(_, _, _) { is_moderator }
  claim before History.marks_in_column(_, _, _) { is_moderator }
  claim if succeeds
      and result is :struck(_) | :enrolled(_) | :marks(_) | :surveyed(_) | :previewed(_) {
    is_moderator
  }

  // A token is only replaced by a request to replace that painter's.
  claim before Painters.replace_token(_, name, _) { request == :replace_token(name) }

  // What's drawn or struck is what was asked for, and a caller only draws under their own badge.
  claim before strikes.begin(_, _, _, target, _) { request == :strike(target) }
  claim before drawing.draw(_, badge, stroke, _, _) {
    old @role == :painter(badge) and request == :draw(stroke)
  }

  // A caller only undoes the stroke that their connection remembers, and under their own badge.
  claim before drawing.undo(_, badge, id) {
    old @role == :painter(badge) and request == :undo and old @last_stroke == id
  }

  // OK means that it was undone.
  claim if succeeds and request is :undo { drawing.undo returned _ }

  // UNDO never reaches back past a stroke that may have been saved.
  // Otherwise it remembers the last stroke that it drew, until that's undone or its role changes.
  claim if request is :draw(_) and fails error.Error(failure) and not failure.had_no_effect() {
    @last_stroke is none
  } else if succeeds and result is :drawn(receipt) {
    @last_stroke == receipt.id
      and any drawing.draw(_, _, _, _, _) returned drawn { drawn == receipt }
  } else if succeeds and (request is :undo or @role != old @role) {
    @last_stroke is none
  } else {
    @last_stroke == old @last_stroke
  }

  // STRUCK is only sent after waiting for the strike that was begun.
  claim if succeeds and result is :struck(_) {
    any requests.begin_strike(_, _) returned id { Session.wait_for_strike(id: id) returned _ }
  }

  // A role only comes from signing in.
  claim @role == old @role
    or (request is :sign_in(token)
      and any roles.role_of(given, _, _) returned role { given == token and role == @role })

  // A request that's refused leaves the caller signed in as they were, and watching if they were.
  claim if fails {
    @role == old @role and (@view is none) == (old @view is none)
  }

  // Someone who's watching can always pan, and a signed-in caller can always watch.
  claim if request is :watch(..) and (old @view is not none or old @role is not :visitor) {
    succeeds
  }

  match request {
    :sign_in(token) => {
      @take_role(roles.role_of(token, connection.socket, setup.moderators))
      :ok
    }
    :check_paint => :paint(requests.check_paint(@role.as_painter(), setup.ration))
    :watch(viewport, held_tiles) => {
      @watch(View(viewport, held_tiles))
      :ok
    }
    :draw(stroke) => {
      receipt = requests.draw(@role.as_painter(), stroke, setup.ration) catch error.Error(failure) {
        if Refusal.for_failure(failure) is :unconfirmed { @last_stroke = none }
        fail failure
      }

      @last_stroke = receipt.id
      :drawn(receipt)
    }
    :undo => {
      requests.undo(@role.as_painter(), @last_stroke)
      @last_stroke = none
      :ok
    }
    :enroll(name) => :enrolled(requests.enroll(@role.as_moderator(), name, setup.ration))
    :replace_token(name) => :enrolled(requests.replace_token(@role.as_moderator(), name))
    :inspect(point) => :marks(requests.inspect(@role.as_moderator(), point))
    :strike(target) => {
      id = requests.begin_strike(@role.as_moderator(), target)
      :struck(@wait_for_strike(edit connection, id))
    }
    :survey(query) => :surveyed(requests.survey_area(@role.as_moderator(), query))
    :preview(target) => :previewed(requests.preview_strike(@role.as_moderator(), target))
  }
}

// The old place is only given up once the new one is taken, so that a refusal changes nothing.
fn Session.take_role(edit self, take role: Role) {
  proved require role is not :visitor

  // Neither a moderator nor a caller who repeats their token is refused for want of a place.
  claim if role is :moderator(_) or role == old @role { succeeds }

  if role == @role { return }
  @place = if role is :painter(badge) { places.take_place(:painter(badge)) } else { none }
  @role = role
  @last_stroke = none
}

fn Session.watch(edit self, take view: View) {
  if @is_stranger() { @place = places.take_place(:onlookers) }
  @view = view
}

// Returns how many marks the strike removed. The moderator's own view is kept current meanwhile.
fn Session.wait_for_strike(edit self, edit connection: Connection, id: Str) -> Int {
  // The moderator isn't given a count until the strike is finished.
  claim if succeeds {
    last strikes.outcome(_, asked) returned some(count) and asked == id and count == result
  }

  loop {
    if strikes.outcome(database.state(), id) is some(marks_removed) { return marks_removed }
    if Holdups.is_held_up(id) { fail Refusal.held_up }
    @send_updates(edit connection)
    connection.flush()
    if listener.is_draining() { fail listener.EndReason.draining }
    updates.pause(edit connection)
  }
}
