// Removes one painter's work over a span of time.
//
// There's no limit to how much that is. So a strike is saved first and then carried out in batches,
// which lets others paint meanwhile, and lets it go on after a crash.
import server/store
import ./geometry { Point }
import ./history { StrokeKey }
import ./painters { Name }
import ./picture { Dot }
import ./state { State }
import ./tile { Revision }

// A batch ends with the stroke that brings it to this many marks.
const marks_per_batch = 1024

// Both ends of the span are included.
pub data Target { painter: Name, from: Moment, until: Moment }

pub data Strike {
  moderator: Text,
  target: Target,
  last_revision: Revision,  // Later strokes are spared, even if the span reaches into the future.
  resume_after: StrokeKey? = none,
  marks_removed: Int = 0,
  next_batch: Moment?,  // none once the strike is finished
}

pub data StrikeIndexes { next_batch: store.Due }

pub StrikeIndexes is store.Indexes<Text, Strike> {
  fn add_keys(edit self, _id: Text, strike: Strike) { @next_batch.add(strike.next_batch) }
}

pub fn begin(edit state: State, id: Str, moderator: Str, target: Target, now: Moment) {
  last_revision = state.picture.revision()
  state.strikes.insert(id, Strike { moderator, target, last_revision, next_batch: now })
}

// Returns how many marks a strike removed, or none if it isn't finished.
pub fn outcome(state: State, id: Str) -> Int? {
  strike = find(state, id)
  if strike.next_batch is none { strike.marks_removed } else { none }
}

fn find(state: State, id: Str) -> Strike {
  state.strikes.get(id) else panic("a strike is never removed")
}

// The oldest strokes go first, so that viewers aren't shown struck marks that had been covered.
pub fn run_batch(edit state: State, id: Str, batch_size: Size = marks_per_batch) {
  var strike = find(state, id)
  Target { painter, from, until } = strike.target
  keys = state.history.strokes_between(painter, from, until, strike.resume_after, batch_size)

  var uncovered = List<Point>()  // A pixel is here once for each mark that it loses.
  for key in keys {
    if uncovered.size >= batch_size { break }
    (_, _, revision) = key
    if revision <= strike.last_revision { uncovered.append(state.history.remove_stroke(key)) }
    strike.resume_after = key
  }

  repaint(edit state, Set.of(uncovered).keys())
  strike.marks_removed += uncovered.size
  strike.next_batch = if keys.is_empty() { none } else { strike.next_batch.map(time => time + 1ms) }
  state.strikes.put(id, strike)
}

// Shows the latest surviving mark at each of the points.
fn repaint(edit state: State, points: [Point]) {
  dots = points.map(point => Dot { point, color: state.history.top_color(point) })
  _ = state.picture.show(dots)
}
