// What UNDO and strikes share. Each removes some of one painter's marks, and shows what's beneath.
import ./geometry { Point }
import ./history { History }
import ./painters { Name }
import ./picture { Dot, Picture }
import ./state { State }
import ./tile { Revision }

// Whether nobody but `painter` has lost a mark, or had a pixel changed where theirs is the latest.
pub spec fn spares_all_but(painter: Name, before: State, after: State) -> Bool {
  every point: Point {
    every at: Revision {
      if before.history.mark(point, at) is some(mark) and mark.painter != painter {
        after.history.mark(point, at) == some(mark)
          and if before.history.has_no_mark_after(point, at) {
            after.picture.color_at(point) == mark.color
          }
      }
    }
  }
}

// Shows the latest surviving mark at each of the points.
pub fn repaint(edit picture: Picture, history: History, points: [Point]) {
  claim picture.revision() == (old picture).revision() + 1
  claim picture.extends(old picture) and if (old picture).is_valid() { picture.is_valid() }
  claim every point: Point {
    if points.has(point) {
      history.is_top_color(point, picture.color_at(point))
    } else {
      picture.color_at(point) == (old picture).color_at(point)
    }
  }

  distinct_points = Set.of(points).keys()
  prove every point: Point { distinct_points.has(point) == points.has(point) }
  var dots = List<Dot>()
  for done, point in distinct_points {
    invariant dots.size == done
    invariant every i in 0..done { dots[i].point == distinct_points[i] }
    invariant every dot in dots { history.is_top_color(dot.point, dot.color) }

    dots.push(Dot { point, color: history.top_color(point) })
  }

  _ = picture.show(dots)
}
