// Every mark that has been painted and not struck or undone, by pixel and by painter.
import server/store
import ./geometry { Area, Coordinate, Point }
import ./painters { Name }
import ./tile { blank, Color, Revision }

// A stroke is one dot, line or fill. It leaves the same mark on each pixel that it covers.
pub data Mark { painter: Name, time: Moment, color: Color }

// A mark's pixel, and the revision that showed it.
pub type MarkKey = (Point, Revision)

// A stroke's painter, its time, and the revision that showed it.
pub type StrokeKey = (Name, Moment, Revision)

// The pixels that a stroke covered, including any that it has since been struck from. Trimming the
// list would write thousands of points to remove one mark, and strikes have to work on a full disk.
data Footprint { points: List<Point> }

pub type History {
  // A pixel's marks are ordered by revision and not by time, since times can tie or go back.
  marks: store.Table<MarkKey, Mark, store.OnDisk> = store.Table(),
  strokes: store.Table<StrokeKey, Footprint, store.OnDisk> = store.Table(),
}

pub History is store.Tables

pub fn History.new() -> History { History {} }

pub spec fn History.mark(self, point: Point, revision: Revision) -> Mark? {
  @marks.row((point, revision))
}

pub spec fn History.mark_count(self) -> Int { @marks.count_in(:all) }

pub spec fn History.mark_keys(self) -> [MarkKey] {
  claim result.size == @mark_count() and result.all_distinct(key => key)
  claim every key: MarkKey { result.has(key) == (@mark(key.0, key.1) is not none) }

  @marks.contents().keys()
}

pub spec fn History.footprint(self, key: StrokeKey) -> List<Point>? { @strokes.row(key)?.points }

// Whether this is `before` with one more stroke, which left `mark` on each of `points`.
pub spec fn History.adds_stroke(
  self,
  before: History,
  revision: Revision,
  mark: Mark,
  points: [Point],
) -> Bool {
  every point: Point {
    every at: Revision {
      @mark(point, at)
        == if at == revision and points.has(point) { some(mark) } else { before.mark(point, at) }
    }
  }
}

// Whether nothing here is later than `last`, and the marks and the strokes agree.
pub spec fn History.is_valid(self, last: Int) -> Bool {
  (every point: Point { @has_no_mark_after(point, last) })
    and @has_every_mark_filed()
    and every key: StrokeKey {
      if @footprint(key) is not none { key.2 <= last and @owns_its_revision(key) }
    }
}

// Whether each mark can be found from its painter and its time.
spec fn History.has_every_mark_filed(self) -> Bool {
  every point: Point {
    every at: Revision {
      if @mark(point, at) is some(mark) {
        @footprint((mark.painter, mark.time, at)) is some(points) and points.has(point)
      }
    }
  }
}

spec fn History.owns_its_revision(self, key: StrokeKey) -> Bool {
  every point: Point {
    if @mark(point, key.2) is some(mark) { mark.painter == key.0 and mark.time == key.1 }
  }
}

pub fn History.add_stroke(edit self, revision: Revision, mark: Mark, points: [Point]) {
  claim if (old self).is_valid(revision - 1) { @is_valid(revision) }
  claim @adds_stroke(old self, revision, mark, points)
  claim @footprint((mark.painter, mark.time, revision)) is some(filed) and filed == points

  for point in points { @marks.put((point, revision), mark) }
  @strokes.insert((mark.painter, mark.time, revision), Footprint { points })
  prove @adds_stroke(old self, revision, mark, points)
}

// A stroke is forgotten once all of its marks are gone.
pub fn History.has_stroke(self, key: StrokeKey) -> Bool { @strokes.has(key) }

// Removes a stroke's marks from an area, and returns the pixels that had them.
pub fn History.remove_marks(edit self, key: StrokeKey, area: Area) -> List<Point> {
  claim every last: Int {
    if (old self).is_valid(last) {
      @is_valid(last) and (old self).owns_its_revision(key) and every point: Point {
        if area.has(point) { @mark(point, key.2) is none }
      }
    }
  }

  // No other stroke's marks are touched, and none outside the area.
  claim every point in result { area.has(point) }
  claim every point: Point {
    every at: Revision {
      @mark(point, at)
        == if at == key.2 and result.has(point) { none } else { (old self).mark(point, at) }
    }
  }

  claim @mark_count() == (old self).mark_count() - result.size

  footprint = @strokes.get(key) else panic("the stroke was just found")
  (_, _, revision) = key
  var removed = List<Point>(), is_gone = true
  for done, point in footprint.points {
    invariant @mark_count() == (old self).mark_count() - removed.size
    invariant every i in 0..done {
      if is_gone or area.has(footprint.points[i]) { @mark(footprint.points[i], revision) is none }
    }

    if not area.has(point) {
      is_gone = is_gone and not @marks.has((point, revision))
    } else if @marks.has((point, revision)) {
      @marks.remove((point, revision))
      removed.push(point)
    }
  }

  if is_gone { @strokes.remove(key) }
  removed
}

// Whether a stroke is this painter's, is in the span, and follows `after`.
pub spec fn is_left_in_span(
  key: StrokeKey,
  painter: Name,
  from: Moment,
  until: Moment,
  after: StrokeKey?,
) -> Bool {
  key.0 == painter and from <= key.1 <= until and if after is some(last) { last < key }
}

// Returns a painter's strokes that follow `after`, with the oldest first, as far as the one that
// brings them to `enough_pixels`. It passes over any that are later than `last_revision`.
pub fn History.strokes_between(
  self,
  painter: Name,
  from: Moment,
  until: Moment,
  after: StrokeKey?,
  last_revision: Revision,
  enough_pixels: Size,
) -> List<StrokeKey> {
  claim every key in result { key.0 == painter and from <= key.1 <= until }
  claim every key in result { @footprint(key) is not none and key.2 <= last_revision }
  claim every j in 0..result.size {
    every i in 0..j { result[i] < result[j] }
  }

  // None is skipped, and none is given again.
  spec is_own_cursor = if after is some(last) { last.0 == painter }
  claim if is_own_cursor {
    every key in result { is_left_in_span(key, painter, from, until, after) }
  }

  claim every key: StrokeKey {
    if is_own_cursor
        and enough_pixels > 0
        and @footprint(key) is not none
        and key.2 <= last_revision
        and is_left_in_span(key, painter, from, until, after) {
      result.has(key) or (result.size > 0 and every listed in result { listed < key })
    }
  }

  in_span = @strokes.all().under(painter).from((painter, from)).through((painter, until))
  prove every key: StrokeKey {
    (in_span.plan.rows.get(key) is not none)
      == (@footprint(key) is not none and is_left_in_span(key, painter, from, until, none))
  } by {
    time_bounds_keys(painter, from, key)
    time_bounds_keys(painter, until, key)
  }

  left = in_span.after(after)
  prove every key: StrokeKey {
    if is_own_cursor {
      (left.plan.rows.get(key) is not none)
        == (@footprint(key) is not none and is_left_in_span(key, painter, from, until, after))
    }
  } by {
    if after is some(last) { key_bounds_keys(last, key) }
  }

  spec rows = left.plan.rows
  var keys = List<StrokeKey>(), pixels = 0
  for row in left {
    invariant every listed in keys { rows.get(listed) is not none and listed.2 <= last_revision }
    invariant every j in 0..keys.size {
      every i in 0..j { keys[i] < keys[j] }
    }

    invariant every key: StrokeKey {
      if _rest.rows_left().get(key) is not none {
        rows.get(key) is not none and every listed in keys { listed < key }
      } else {
        rows.get(key) is none or key.2 > last_revision or keys.has(key)
      }
    }

    if pixels >= enough_pixels { break }
    if row.key().2 <= last_revision {
      keys.push(row.key())
      pixels += row.read(footprint => footprint.points.size)
    }
  }

  keys
}

// The store describes a walk's bounds by `follows` and `covers`. These lemmas turn those into
// comparisons.
spec fn follows<K: store.SavedKey>(bound: store.Prefix<K>, key: K) -> Bool { bound.follows(key) }

spec fn covers<K: store.SavedKey>(bound: store.Prefix<K>, key: K) -> Bool { bound.covers(key) }

proof fn time_bounds_keys(painter: Name, time: Moment, key: StrokeKey) {
  claim covers(painter, key) == (key.0 == painter)
  claim if key.0 == painter { follows((painter, time), key) == (key.1 < time) }
  claim if key.0 == painter { covers((painter, time), key) == (key.1 == time) }
}

proof fn key_bounds_keys(bound: StrokeKey, key: StrokeKey) {
  claim if key.0 == bound.0 { follows(bound, key) == (key < bound) }
  claim covers(bound, key) == (key == bound)
}

proof fn point_bounds_keys(point: Point, key: MarkKey) {
  claim follows(point, key) == (key.0 < point)
  claim covers(point, key) == (key.0 == point)
}

// Returns up to `count` of a pixel's marks, with the latest first.
pub fn History.latest_marks(self, point: Point, count: Size) -> List<Mark> {
  @marks.all().under(point).reversed().limit(count).values()
}

// Walks the marks in one of an area's columns, from the top down, with each pixel's oldest first.
pub fn History.marks_in_column(
  self,
  area: Area,
  x: Coordinate,
) -> store.Iter<MarkKey, Mark, store.OnDisk> {
  claim every key: MarkKey {
    result.plan.rows.get(key)
      == if key.0.x == x and area.first.y <= key.0.y <= area.last.y {
        @mark(key.0, key.1)
      } else {
        none
      }
  }

  (top, bottom) = (Point { x, y: area.first.y }, Point { x, y: area.last.y })
  column = @marks.all().from(top).through(bottom)
  prove every key: MarkKey {
    column.plan.rows.get(key) == if top <= key.0 <= bottom { @marks.row(key) } else { none }
  } by {
    point_bounds_keys(top, key)
    point_bounds_keys(bottom, key)
  }

  column
}

pub spec fn History.has_no_mark_after(self, point: Point, revision: Int) -> Bool {
  every at: Revision { at <= revision or @mark(point, at) is none }
}

// Whether `color` is that of the pixel's latest mark, or is blank if the pixel has no marks.
pub spec fn History.is_top_color(self, point: Point, color: Color) -> Bool {
  (color == blank or any at: Revision { @mark(point, at) is not none }) and every at: Revision {
    if @mark(point, at) is some(mark) and @has_no_mark_after(point, at) { color == mark.color }
  }
}

// Returns the color that a pixel should show.
pub fn History.top_color(self, point: Point) -> Color {
  claim @is_top_color(point, result)

  var marks = @marks.all().under(point).reversed()
  latest = marks.next() else return blank
  spec top = latest.key().1
  prove @mark(point, top) == some(latest.value())
  prove every at: Revision { at <= top or @mark(point, at) is none }
  latest.value().color
}
