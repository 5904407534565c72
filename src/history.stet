// Every mark that has been painted and not struck, by pixel and by painter.
import server/store
import ./geometry { Point }
import ./painters { Name }
import ./tile { blank, Color, Revision }

// A stroke is one dot, line or fill. It leaves the same mark on each pixel that it covers.
pub data Mark { painter: Name, time: Moment, color: Color }

// A stroke's painter, its time, and the revision that showed it.
pub type StrokeKey = (Name, Moment, Revision)

data Footprint { points: List<Point> }

pub type History {
  // A pixel's marks are ordered by revision and not by time, since times can tie or go back.
  marks: store.Table<(Point, Revision), Mark, store.OnDisk> = store.Table(),
  strokes: store.Table<StrokeKey, Footprint, store.OnDisk> = store.Table(),
}

pub History is store.Tables

pub fn History.new() -> History { History {} }

pub spec fn History.mark(self, point: Point, revision: Revision) -> Mark? {
  @marks.row((point, revision))
}

pub spec fn History.footprint(self, key: StrokeKey) -> List<Point>? { @strokes.row(key)?.points }

// Whether this is `before` with one more stroke, which left `mark` on each of `points`.
pub spec fn History.adds_stroke(
  self,
  before: History,
  revision: Revision,
  mark: Mark,
  points: [Point],
) -> Bool {
  every point: Point {
    every at: Revision {
      @mark(point, at)
        == if at == revision and points.has(point) { some(mark) } else { before.mark(point, at) }
    }
  }
}

// Whether nothing here is later than `last`, and each stroke is filed under its marks' painter.
pub spec fn History.is_valid(self, last: Int) -> Bool {
  (every point: Point { @has_no_mark_after(point, last) }) and every key: StrokeKey {
    if @strokes.row(key) is not none { key.2 <= last and @is_all_by(key.2, key.0) }
  }
}

spec fn History.is_all_by(self, revision: Revision, painter: Name) -> Bool {
  every point: Point {
    if @mark(point, revision) is some(mark) { mark.painter == painter }
  }
}

pub fn History.add_stroke(edit self, revision: Revision, mark: Mark, points: [Point]) {
  claim if (old self).is_valid(revision - 1) { @is_valid(revision) }
  claim @adds_stroke(old self, revision, mark, points)
  claim @footprint((mark.painter, mark.time, revision)) is some(filed) and filed == points

  for point in points { @marks.put((point, revision), mark) }
  @strokes.insert((mark.painter, mark.time, revision), Footprint { points })
}

// Removes a stroke's marks, and returns the pixels that had them.
pub fn History.remove_stroke(edit self, key: StrokeKey) -> List<Point> {
  claim every last: Int {
    if (old self).is_valid(last) { @is_valid(last) and (old self).is_all_by(key.2, key.0) }
  }

  // No other stroke's marks are touched.
  claim every point: Point {
    every at: Revision {
      @mark(point, at)
        == if at == key.2 and result.has(point) { none } else { (old self).mark(point, at) }
    }
  }

  footprint = @strokes.get(key) else panic("the stroke was just listed")
  (_, _, revision) = key
  for point in footprint.points { @marks.remove((point, revision)) }
  @strokes.remove(key)
  footprint.points
}

// Returns up to `count` of a painter's strokes that follow `after`, with the oldest first.
pub fn History.strokes_between(
  self,
  painter: Name,
  from: Moment,
  until: Moment,
  after: StrokeKey?,
  count: Size,
) -> List<StrokeKey> {
  claim every key in result { key.0 == painter }
  tested claim every (_, time, _) in result { from <= time <= until }

  @strokes.all()
    .under(painter)
    .from((painter, from))
    .through((painter, until))
    .after(after)
    .limit(count)
    .keys()
}

// Returns up to `count` of a pixel's marks, with the latest first.
pub fn History.latest_marks(self, point: Point, count: Size) -> List<Mark> {
  @marks.all().under(point).reversed().limit(count).values()
}

pub spec fn History.has_no_mark_after(self, point: Point, revision: Int) -> Bool {
  every at: Revision { at <= revision or @mark(point, at) is none }
}

// Whether `color` is that of the pixel's latest mark, or is blank if the pixel has no marks.
pub spec fn History.is_top_color(self, point: Point, color: Color) -> Bool {
  (color == blank or any at: Revision { @mark(point, at) is not none }) and every at: Revision {
    if @mark(point, at) is some(mark) and @has_no_mark_after(point, at) { color == mark.color }
  }
}

// Returns the color that a pixel should show.
pub fn History.top_color(self, point: Point) -> Color {
  claim @is_top_color(point, result)

  var marks = @marks.all().under(point).reversed()
  latest = marks.next() else return blank
  spec top = latest.key().1
  prove @mark(point, top) == some(latest.value())
  prove every at: Revision { at <= top or @mark(point, at) is none }
  latest.value().color
}
