// Proves that what painters and viewers are sent doesn't depend on who painted, or on others'
// tokens. Nothing calls these functions. Each does the same thing in two states that differ in
// those secrets, and compares the results. Add one for each new request that isn't a moderator's.
import ./drawing { Stroke, StrokeId }
import ./geometry { Point, tile_area, TileKey }
import ./history { History }
import ./paint { Ration }
import ./painters { Badge, Name }
import ./refusal { Refusal }
import ./state { State }
import ./tile { Revision }

// Any other history, and any other token for a painter, who may be new.
pub data Secrets { history: History, painter: Name, token: Text }

fn with_secrets(state: State, secrets: Secrets, ration: Ration, now: Moment) -> State {
  var other = copy state
  other.history = copy secrets.history
  other.painters.enroll(secrets.painter, secrets.token, ration, now) catch _ {
    other.painters.replace_token(secrets.painter, secrets.token) catch _ {
      panic("the name is taken")
    }
  }

  other
}

// A refusal could give a secret away too.
type Outcome<T> = replied(T) | refused(Refusal)

fn outcome<T>(request: fn() -> T fails Refusal) -> Outcome<T> {
  :replied(request() catch reason { return :refused(reason) })
}

pub fn checking_paint_tells_nothing(
  state: State,
  secrets: Secrets,
  badge: Badge,
  ration: Ration,
  now: Moment,
) -> Bool fails nothing {
  claim result

  if secrets.painter == badge.name { return true }
  other = with_secrets(state, secrets, ration, now)
  outcome(() => state.painters.available_paint(badge, ration, now))
    == outcome(() => other.painters.available_paint(badge, ration, now))
}

pub fn drawing_tells_nothing(
  edit state: State,
  secrets: Secrets,
  badge: Badge,
  stroke: Stroke,
  ration: Ration,
  now: Moment,
) -> Bool fails nothing {
  claim result

  if secrets.painter == badge.name { return true }
  var other = with_secrets(state, secrets, ration, now)
  first = outcome(() => drawing.draw(edit state, badge, stroke, ration, now))

  // allow(lost-edit): The other state is only for comparing.
  second = outcome(() => drawing.draw(edit other, badge, stroke, ration, now))
  first == second
}

// Both of an UNDO's changes. Returns the picture's revision too, since later versions show it.
fn undo(edit state: State, badge: Badge, last_stroke: StrokeId?) -> Revision {
  id = drawing.prepare_undo(edit state, badge, last_stroke)
  drawing.undo(edit state, badge, id)
  state.picture.revision()
}

pub fn undoing_tells_nothing(
  edit state: State,
  secrets: Secrets,
  badge: Badge,
  last_stroke: StrokeId?,
  ration: Ration,
  now: Moment,
) -> Bool fails nothing {
  claim result

  if secrets.painter == badge.name { return true }
  var other = with_secrets(state, secrets, ration, now)
  first = outcome(() => undo(edit state, badge, last_stroke))

  // allow(lost-edit): The other state is only for comparing.
  second = outcome(() => undo(edit other, badge, last_stroke))
  first == second
}

// Updates are made from tiles. A stroke leaves each tile the same, versions and all, whoever draws.
pub fn a_tile_hides_who_drew(
  edit state: State,
  secrets: Secrets,
  badges: (Badge, Badge),
  stroke: Stroke,
  key: TileKey,
  ration: Ration,
  now: Moment,
) -> ProofOnly<Bool> fails nothing {
  claim result

  var other = with_secrets(state, secrets, ration, now)
  _ = drawing.draw(edit state, badges.0, stroke, ration, now) catch _ { return proof_only(true) }

  // allow(lost-edit): The other state is only for comparing.
  _ = drawing.draw(edit other, badges.1, stroke, ration, now) catch _ { return proof_only(true) }

  spec first = state.picture.tile_at(key)
  spec second = other.picture.tile_at(key)
  prove every point: Point {
    state.picture.color_at(point) == other.picture.color_at(point)
  }

  prove every offset in 0..tile_area { first.colors[offset] == second.colors[offset] } by {
    spec point = key.point_at(offset)
    prove state.picture.color_at(point) == other.picture.color_at(point)
  }

  prove first.colors == second.colors
  proof_only(first == second and state.picture.revision() == other.picture.revision())
}
