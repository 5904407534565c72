// Every mark that has been painted on each pixel.
import server/store
import ./geometry { Point }
import ./painters { Name }
import ./tile { Color, Revision }

// A stroke is one dot, line or fill. It leaves the same mark on each pixel that it covers.
pub data Mark { painter: Name, time: Moment, color: Color }

pub type History {
  // A pixel's marks are ordered by revision and not by time, since times can tie or go back.
  marks: store.Table<(Point, Revision), Mark, store.OnDisk> = store.Table(),
}

pub History is store.Tables

pub fn History.new() -> History { History {} }

pub fn History.add_stroke(edit self, revision: Revision, mark: Mark, points: [Point]) {
  for point in points { @marks.put((point, revision), mark) }
}

// Returns up to `count` of a pixel's marks, with the latest first.
pub fn History.latest_marks(self, point: Point, count: Size) -> List<Mark> {
  @marks.all().under(point).reversed().limit(count).values()
}
