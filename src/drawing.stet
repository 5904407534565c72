// Paints a stroke, which changes the painter's paint, the picture and its history together, or
// takes one back.
import ./geometry { Point, TileKey, whole_canvas }
import ./history { History, Mark }
import ./paint { Amount, Ration }
import ./painters { Badge, Name }
import ./picture { Dot }
import ./refusal { Refusal }
import ./removal
import ./shapes { Shape }
import ./state { State }
import ./tile { Color, Revision }

pub data Stroke { shape: Shape, color: Color }

// Picks out one of a painter's strokes. Their name comes from a badge, so it can't pick another's.
pub data StrokeId { time: Moment, revision: Revision }

// Whether a stroke has no marks but `painter`'s, and they're all under this id's time.
pub spec fn StrokeId.is_by(self, painter: Name, history: History) -> Bool {
  every point: Point {
    if history.mark(point, @revision) is some(mark) {
      mark.painter == painter and mark.time == @time
    }
  }
}

pub data Receipt { cost: Size, paint_left: Amount, id: StrokeId }

// Every pixel of the stroke is paid for and marked, even one that already has its color. Otherwise
// striking whoever painted it first would take away this painter's work.
pub fn draw(
  edit state: State,
  badge: Badge,
  stroke: Stroke,
  ration: Ration,
  now: Moment,
) -> Receipt {
  claim if (old state).is_consistent() { state.is_consistent() }

  // A stroke that's refused changes nothing.
  claim if fails { identical(state, old state) }

  // Nobody spends more paint than they have.
  spec had = (old state).painters.paint_of(badge.name, ration, now)
  claim if succeeds {
    result.cost <= had
      and result.paint_left == had - result.cost
      and state.painters.paint_of(badge.name, ration, now) == result.paint_left
  }

  // A stroke is applied whole. Each pixel of its shape, and no other, takes its color, gets its
  // painter's mark and costs one unit.
  spec next = (old state).picture.revision() + 1
  spec mark = Mark { painter: badge.name, time: now, color: stroke.color }
  claim if succeeds {
    state.history.footprint((badge.name, now, next)) is some(covered)
      and stroke.shape.covers((old state).picture, covered)
      and result.cost == covered.size
      and state.history.adds_stroke((old state).history, next, mark, covered)
      and every point: Point {
        state.picture.color_at(point)
          == if covered.has(point) { stroke.color } else { (old state).picture.color_at(point) }
      }
  }

  // Its receipt identifies it.
  claim if succeeds { result.id == StrokeId { time: now, revision: next } }
  claim if succeeds and (old state).is_consistent() { result.id.is_by(badge.name, state.history) }

  // Its tiles record the pixels that changed, and nothing else about it.
  claim if succeeds {
    state.picture.revision() == next and every key: TileKey {
      state.picture.tile_at(key).records_just((old state).picture.tile_at(key), next)
    }
  }

  // A replaced token is refused as that, whatever the stroke, since that ends its connection.
  claim if not (old state).painters.honors(badge) { fails :bad_token }

  // With a current token, a shape that's within its limit, and enough paint, it's never refused.
  claim every covered: List<Point> {
    if (old state).painters.honors(badge)
        and stroke.shape.covers((old state).picture, covered)
        and covered.size <= had {
      succeeds
    }
  }

  state.painters.check_badge(badge)
  Stroke { shape, color } = stroke
  points = shape.points(state.picture)
  prove every covered: List<Point> {
    if shape.covers(state.picture, covered) { covered.size == points.size }
  } by {
    shapes.has_one_size(shape, state.picture, covered, points)
  }

  paint_left = state.painters.charge(badge, points.size, ration, now)
  revision = state.picture.show(points.map(point => Dot { point, color }))
  state.history.add_stroke(revision, Mark { painter: badge.name, time: now, color }, points)
  Receipt { cost: points.size, paint_left, id: StrokeId { time: now, revision } }
}

// However long a receipt is kept, no saved change makes its id stand for another stroke.
pub proof fn an_id_stays_good(
  id: StrokeId,
  painter: Name,
  before: State,
  after: State,
  now: Moment,
) {
  require id.revision <= before.picture.revision(), id.is_by(painter, before.history)
  require after.has_no_free_marks(before, now), after.picture.extends(before.picture)
  claim id.revision <= after.picture.revision() and id.is_by(painter, after.history)
}

// Returns the stroke that an UNDO is to take back. It also uses up a revision, which changes no
// pixel, so that saving this fails wherever saving a stroke would for want of room.
pub fn prepare_undo(edit state: State, badge: Badge, last_stroke: StrokeId?) -> StrokeId {
  claim if (old state).is_consistent() { state.is_consistent() }
  claim if not (old state).painters.honors(badge) {
    fails :bad_token
  } else if last_stroke is some(id) {
    succeeds and result == id and state.picture.revision() == (old state).picture.revision() + 1
  } else {
    fails :nothing_to_undo
  }

  // A crash between this and `undo` leaves the stroke whole.
  claim identical(state, State { ..old state, picture: state.picture })
  claim every point: Point {
    state.picture.color_at(point) == (old state).picture.color_at(point)
  }

  state.painters.check_badge(badge)
  id = last_stroke else fail Refusal.nothing_to_undo
  _ = state.picture.show([])
  id
}

// Removes whatever is left of a stroke's marks. Its pixels then show their latest surviving marks.
// Putting their old colors back would cover what was painted since, or show what has been struck.
pub fn undo(edit state: State, badge: Badge, id: StrokeId) {
  claim if (old state).is_consistent() { state.is_consistent() }
  claim if (old state).painters.honors(badge) { succeeds } else { fails :bad_token }
  claim if succeeds {
    state.picture.revision() == (old state).picture.revision() + 1
  }

  claim if fails { identical(state, old state) }

  // Nobody's paint changes.
  claim identical(state.painters, (old state).painters)

  // The painter's stroke is taken back whole, and nothing else is.
  claim if succeeds and (old state).is_consistent() and id.is_by(badge.name, (old state).history) {
    state.has_undone(old state, id.revision)
  }

  // Whatever the id, nobody else loses a mark, or has a pixel changed where theirs is the latest.
  claim if (old state).is_consistent() { removal.spares_all_but(badge.name, old state, state) }

  state.painters.check_badge(badge)
  key = (badge.name, id.time, id.revision)
  uncovered = if state.history.has_stroke(key) {
    state.history.remove_marks(key, whole_canvas)
  } else {
    []
  }

  // This takes a revision even if the whole stroke was struck, so that versions don't show that.
  removal.repaint(edit state.picture, state.history, uncovered)
}
