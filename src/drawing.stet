// Paints a stroke, which changes the painter's paint, the picture and its history together.
import ./history { Mark }
import ./paint { Amount, Ration }
import ./painters { Badge }
import ./picture { Dot }
import ./shapes { Shape }
import ./state { State }
import ./tile { Color }

pub data Stroke { shape: Shape, color: Color }
pub data Receipt { cost: Size, paint_left: Amount }

// Every pixel of the stroke is paid for and marked, even one that already has its color. Otherwise
// striking whoever painted it first would take away this painter's work.
pub fn draw(
  edit state: State,
  badge: Badge,
  stroke: Stroke,
  ration: Ration,
  now: Moment,
) -> Receipt {
  claim if (old state).is_consistent() { state.is_consistent() }

  // A stroke that's refused changes nothing.
  claim if fails { identical(state, old state) }

  // Nobody spends more paint than they have.
  spec had = (old state).painters.paint_of(badge.name, ration, now)
  claim if succeeds {
    result.cost <= had and state.painters.paint_of(badge.name, ration, now) == had - result.cost
  }

  Stroke { shape, color } = stroke
  points = shape.points(state.picture)
  paint_left = state.painters.charge(badge, points.size, ration, now)
  revision = state.picture.show(points.map(point => Dot { point, color }))
  state.history.add_stroke(revision, Mark { painter: badge.name, time: now, color }, points)
  Receipt { cost: points.size, paint_left }
}
