// Removes one painter's work over a span of time, from one area or the whole canvas.
//
// There's no limit to how much that is. So a strike is saved first and then carried out in batches,
// which lets others paint meanwhile, and lets it go on after a crash.
import server/store
import ./geometry { Area, Point, whole_canvas }
import ./history { History, Mark, StrokeKey }
import ./painters { Name }
import ./removal
import ./state { State }
import ./tile { Revision }

// A batch ends with the stroke that brings it to this many pixels. Those outside the area count
// too, since they take time to read.
const pixels_per_batch = 1024

// An empty batch would look like the end of the strike.
type BatchSize = Size where it >= 1

// Both ends of the span are included.
pub data Target { painter: Name, from: Moment, until: Moment, area: Area = whole_canvas }

pub fn Target.covers(self, point: Point, mark: Mark) -> Bool {
  mark.painter == @painter and @from <= mark.time <= @until and @area.has(point)
}

pub data Strike {
  moderator: Text,
  target: Target,
  last_revision: Revision,  // Later strokes are spared, even if the span reaches into the future.
  resume_after: StrokeKey? = none,
  marks_removed: Int = 0,
  under_way_since: Moment?,  // none once the strike is finished
}

// Data folders have this field under its first name, from when it gave the next batch's time.
pub Strike is store.Row { under_way_since as "next_batch" }

// Whether a mark that was painted at `revision` is one that this strike is to remove.
pub spec fn Strike.covers(self, point: Point, mark: Mark, revision: Revision) -> Bool {
  @target.covers(point, mark) and revision <= @last_revision
}

// Whether none of the marks that it covers is in `history`.
spec fn Strike.has_left_none(self, history: History) -> Bool {
  every point: Point {
    every at: Revision {
      if history.mark(point, at) is some(mark) { not @covers(point, mark, at) }
    }
  }
}

// Whether the batches that are still to come won't look at a stroke.
spec fn Strike.has_passed(self, key: StrokeKey) -> Bool {
  @under_way_since is none or (@resume_after is some(last) and not (last < key))
}

// Whether each mark that it covers is either gone, or in a stroke that it has yet to reach.
pub spec fn Strike.has_missed_nothing(self, history: History) -> Bool {
  (if @resume_after is some(last) { last.0 == @target.painter }) and every point: Point {
    every at: Revision {
      if history.mark(point, at) is some(mark) and @covers(point, mark, at) {
        not @has_passed((mark.painter, mark.time, at))
      }
    }
  }
}

// Whether a batch has finished it, or taken it past another of the strokes in `history` that were
// made before it began. Nobody can add to those, so nobody can keep it from finishing.
spec fn Strike.is_ahead_of(self, before: Strike, history: History) -> Bool {
  @target == before.target
    and @last_revision == before.last_revision
    and (@under_way_since is none
      or (@resume_after is some(key)
        and history.footprint(key) is not none
        and key.2 <= @last_revision
        and not before.has_passed(key)))
}

pub data StrikeIndexes { under_way_since: store.Index<Moment> }

pub StrikeIndexes is store.Indexes<Text, Strike> {
  fn add_keys(edit self, _id: Text, strike: Strike) {
    if strike.under_way_since is some(time) { @under_way_since.add(time) }
  }
}

pub fn begin(edit state: State, id: Str, moderator: Str, target: Target, now: Moment) {
  claim if (old state).is_consistent() { state.is_consistent() }

  // It covers the marks that the painter has made in the area and span so far, and no later ones.
  claim state.strikes.row(id) is some(order)
    and order.target == target
    and order.last_revision == state.picture.revision()
    and order.marks_removed == 0

  last_revision = state.picture.revision()
  state.strikes.insert(id, Strike { moderator, target, last_revision, under_way_since: now })
}

// Returns the ids of the strikes that are under way.
pub fn unfinished(state: State) -> List<Text> {
  state.strikes.all_by(it => it.under_way_since).keys()
}

// Returns how many marks a strike removed, or none if it isn't finished.
pub fn outcome(state: State, id: Str) -> Int? {
  claim result is none or result == state.strikes.row(id)?.marks_removed

  // Once a strike is said to be finished, none of the marks that it covers is left.
  claim if state.is_consistent() and result is not none {
    state.strikes.row(id) is some(order) and order.has_left_none(state.history)
  }

  strike = find(state, id)
  if strike.under_way_since is none { strike.marks_removed } else { none }
}

fn find(state: State, id: Str) -> Strike {
  state.strikes.get(id) else panic("a strike is never removed")
}

pub fn run_batch(edit state: State, id: Str, batch_size: BatchSize = pixels_per_batch) {
  claim if (old state).is_consistent() { state.is_consistent() }

  // It only removes marks that the strike covers, and it always gets further.
  claim if (old state).is_consistent() and (old state).strikes.row(id) is some(order) {
    order.explains((old state).history, state.history)
      and state.strikes.row(id) is some(updated)
      and updated.is_ahead_of(order, (old state).history)
  }

  // A strike never disturbs a pixel whose latest mark is someone else's.
  claim if (old state).is_consistent() and (old state).strikes.row(id) is some(order) {
    removal.spares_all_but(order.target.painter, old state, state)
  }

  // It never removes a mark or changes a pixel outside its area.
  claim if (old state).strikes.row(id) is some(order) {
    every point: Point {
      if not order.target.area.has(point) {
        state.picture.color_at(point) == (old state).picture.color_at(point)
          and every at: Revision {
            state.history.mark(point, at) == (old state).history.mark(point, at)
          }
      }
    }
  }

  // It counts just the marks that it removes, so strikes that overlap never count one twice.
  claim if (old state).strikes.row(id) is some(order) {
    state.strikes.row(id) is some(updated)
      and updated.marks_removed - order.marks_removed
        == (old state).history.mark_count() - state.history.mark_count()
  }

  var strike = find(state, id)
  uncovered = strike.remove_batch(edit state.history, batch_size)

  // Revisions show in tiles' versions, so empty ones would tell viewers how much the painter has
  // drawn outside the area.
  if not uncovered.is_empty() {
    removal.repaint(edit state.picture, state.history, uncovered)
  }

  state.strikes.put(id, strike)
}

// Whether `after` is `before` without some of the marks that this strike covers.
pub spec fn Strike.explains(self, before: History, after: History) -> Bool {
  every point: Point {
    every at: Revision {
      after.mark(point, at) == before.mark(point, at)
        or (after.mark(point, at) is none
          and before.mark(point, at) is some(mark)
          and @covers(point, mark, at))
    }
  }
}

// What holds of each batch holds of any number of them.
pub proof fn batches_add_up(order: Strike, first: History, second: History, third: History) {
  require order.explains(first, second), order.explains(second, third)
  claim order.explains(first, third)
}

// Whether this strike was begun on `before` and has finished in `after`, with nothing else painted,
// undone or struck. These are what `begin`, `run_batch` and `outcome` claim.
pub spec fn Strike.is_all_that_happened(self, before: State, after: State) -> Bool {
  @last_revision == before.picture.revision()
    and @explains(before.history, after.history)
    and @has_left_none(after.history)
}

spec fn differs_only_on(points: [Point], before: History, after: History) -> Bool {
  every point: Point {
    every at: Revision {
      after.mark(point, at) == before.mark(point, at) or points.has(point)
    }
  }
}

// Removes the next strokes' marks from the area, and returns the pixel of each. The oldest go
// first, so that viewers aren't shown struck marks that had been covered.
fn Strike.remove_batch(edit self, edit history: History, batch_size: BatchSize) -> List<Point> {
  claim differs_only_on(result, old history, history)
  claim every point in result { @target.area.has(point) }
  claim @marks_removed + history.mark_count() == old @marks_removed + (old history).mark_count()
  claim every last: Int {
    if (old history).is_valid(last) and (old self).has_missed_nothing(old history) {
      history.is_valid(last)
        and (old self).explains(old history, history)
        and @has_missed_nothing(history)
        and @is_ahead_of(old self, old history)
    }
  }

  Target { painter, from, until, area } = @target
  keys = history.strokes_between(painter, from, until, @resume_after, @last_revision, batch_size)
  var uncovered = List<Point>()
  for done, key in keys {
    invariant @resume_after == if done == 0 { old @resume_after } else { some(keys[done - 1]) }
    invariant every last: Int {
      if (old history).is_valid(last) {
        history.is_valid(last) and (old self).explains(old history, history)
      }
    }

    invariant every last: Int {
      if (old history).is_valid(last) and (old self).has_missed_nothing(old history) {
        @has_missed_nothing(history)
      }
    }

    uncovered.append(history.remove_marks(key, area))
    @resume_after = key
  }

  @marks_removed += uncovered.size
  if keys.is_empty() { @under_way_since = none }
  uncovered
}
