// Every mark that has been painted and not struck, by pixel and by painter.
import server/store
import ./geometry { Point }
import ./painters { Name }
import ./tile { blank, Color, Revision }

// A stroke is one dot, line or fill. It leaves the same mark on each pixel that it covers.
pub data Mark { painter: Name, time: Moment, color: Color }

pub data StrokeKey is Ordered { painter: Name, time: Moment, revision: Revision }

data Footprint { points: List<Point> }

pub type History {
  // A pixel's marks are ordered by revision and not by time, since times can tie or go back.
  marks: store.Table<(Point, Revision), Mark, store.OnDisk> = store.Table(),
  strokes: store.Table<StrokeKey, Footprint, store.OnDisk> = store.Table(),
}

pub History is store.Tables

pub fn History.new() -> History { History {} }

pub fn History.add_stroke(edit self, revision: Revision, mark: Mark, points: [Point]) {
  for point in points { @marks.put((point, revision), mark) }
  @strokes.insert(
    StrokeKey { painter: mark.painter, time: mark.time, revision },
    Footprint { points },
  )
}

// Removes a stroke's marks, and returns the pixels that had them.
pub fn History.remove_stroke(edit self, key: StrokeKey) -> List<Point> {
  footprint = @strokes.get(key) else panic("the stroke was just listed")
  for point in footprint.points { @marks.remove((point, key.revision)) }
  @strokes.remove(key)
  footprint.points
}

// Returns up to `count` of a painter's strokes that follow `after`, with the oldest first.
pub fn History.strokes_between(
  self,
  painter: Name,
  from: Moment,
  until: Moment,
  after: StrokeKey?,
  count: Size,
) -> List<StrokeKey> {
  first = StrokeKey { painter, time: from, revision: 0 }
  last = StrokeKey { painter, time: until, revision: Int.max_value() }
  @strokes.all().from(first).through(last).after(after).limit(count).keys()
}

// Returns up to `count` of a pixel's marks, with the latest first.
pub fn History.latest_marks(self, point: Point, count: Size) -> List<Mark> {
  @marks.all().under(point).reversed().limit(count).values()
}

// Returns the color that a pixel should show.
pub fn History.top_color(self, point: Point) -> Color {
  @latest_marks(point, 1).first()?.color else blank
}
