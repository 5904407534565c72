// Removes one painter's work over a span of time.
//
// There's no limit to how much that is. So a strike is saved first and then carried out in batches,
// which lets others paint meanwhile, and lets it go on after a crash.
import server/store
import ./geometry { Point }
import ./history { History, StrokeKey }
import ./painters { Name }
import ./picture { Dot, Picture }
import ./state { State }
import ./tile { Revision }

// A batch ends with the stroke that brings it to this many marks.
const marks_per_batch = 1024

// Both ends of the span are included.
pub data Target { painter: Name, from: Moment, until: Moment }

pub data Strike {
  moderator: Text,
  target: Target,
  last_revision: Revision,  // Later strokes are spared, even if the span reaches into the future.
  resume_after: StrokeKey? = none,
  marks_removed: Int = 0,
  next_batch: Moment?,  // none once the strike is finished
}

pub data StrikeIndexes { next_batch: store.Due }

pub StrikeIndexes is store.Indexes<Text, Strike> {
  fn add_keys(edit self, _id: Text, strike: Strike) { @next_batch.add(strike.next_batch) }
}

pub fn begin(edit state: State, id: Str, moderator: Str, target: Target, now: Moment) {
  last_revision = state.picture.revision()
  state.strikes.insert(id, Strike { moderator, target, last_revision, next_batch: now })
}

// Returns how many marks a strike removed, or none if it isn't finished.
pub fn outcome(state: State, id: Str) -> Int? {
  strike = find(state, id)
  if strike.next_batch is none { strike.marks_removed } else { none }
}

fn find(state: State, id: Str) -> Strike {
  state.strikes.get(id) else panic("a strike is never removed")
}

pub fn run_batch(edit state: State, id: Str, batch_size: Size = marks_per_batch) {
  claim if (old state).is_consistent() { state.is_consistent() }

  // A strike never disturbs a pixel whose latest mark is someone else's.
  claim if (old state).is_consistent() and (old state).strikes.row(id) is some(order) {
    every point: Point {
      every at: Revision {
        if (old state).history.mark(point, at) is some(mark)
            and mark.painter != order.target.painter {
          state.history.mark(point, at) == some(mark)
            and if (old state).history.has_no_mark_after(point, at) {
              state.picture.color_at(point) == mark.color
            }
        }
      }
    }
  }

  var strike = find(state, id)
  uncovered = strike.remove_batch(edit state.history, batch_size)
  repaint(edit state.picture, state.history, uncovered)
  state.strikes.put(id, strike)
}

// Whether `after` is `before` without some of one painter's marks, which were all on `points`.
spec fn lost_only(before: History, after: History, painter: Name, points: [Point]) -> Bool {
  every point: Point {
    every at: Revision {
      after.mark(point, at) == before.mark(point, at)
        or (after.mark(point, at) is none
          and before.mark(point, at)?.painter == painter
          and points.has(point))
    }
  }
}

// Removes the next strokes, and returns the pixel of each of their marks. The oldest go first, so
// that viewers aren't shown struck marks that had been covered.
fn Strike.remove_batch(edit self, edit history: History, batch_size: Size) -> List<Point> {
  claim every last: Int {
    if (old history).is_valid(last) {
      history.is_valid(last) and lost_only(old history, history, old @target.painter, result)
    }
  }

  Target { painter, from, until } = @target
  keys = history.strokes_between(painter, from, until, @resume_after, batch_size)
  var uncovered = List<Point>()
  for key in keys {
    invariant every last: Int {
      if (old history).is_valid(last) {
        history.is_valid(last) and lost_only(old history, history, painter, uncovered)
      }
    }

    if uncovered.size >= batch_size { break }
    (_, _, revision) = key
    if revision <= @last_revision { uncovered.append(history.remove_stroke(key)) }
    @resume_after = key
  }

  @marks_removed += uncovered.size
  @next_batch = if keys.is_empty() { none } else { @next_batch.map(time => time + 1ms) }
  uncovered
}

// Shows the latest surviving mark at each of the points.
fn repaint(edit picture: Picture, history: History, points: [Point]) {
  claim picture.revision() > (old picture).revision()
  claim every point: Point {
    if points.has(point) {
      history.is_top_color(point, picture.color_at(point))
    } else {
      picture.color_at(point) == (old picture).color_at(point)
    }
  }

  distinct_points = Set.of(points).keys()
  prove every point: Point { distinct_points.has(point) == points.has(point) }
  var dots = List<Dot>()
  for done, point in distinct_points {
    invariant dots.size == done
    invariant every i in 0..done { dots[i].point == distinct_points[i] }
    invariant every dot in dots { history.is_top_color(dot.point, dot.color) }

    dots.push(Dot { point, color: history.top_color(point) })
  }

  _ = picture.show(dots)
}
