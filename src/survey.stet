// Finds who has marks in an area, a column of pixels at a time.
import sorted { SortedMap }
import ./geometry { Area, Coordinate, Point }
import ./history { History, Mark }
import ./painters { Name }

const max_painters = 100

// Both ends of the span are included. Only painters whose names follow `after` are listed.
pub data Query { area: Area, from: Moment, until: Moment, after: Text }

// One painter's marks in the area and the span. Those that are `showing` are their pixel's latest.
pub data Tally { marks: Int, showing: Int, first: Moment, last: Moment }

pub type Survey {
  query: Query,
  pub readonly tallies: SortedMap<Name, Tally> = SortedMap(),

  // Names from this one on aren't tallied, so a survey stays small however many have painted.
  pub readonly first_left_out: Name? = none,
}

pub fn Survey.new(query: Query) -> Survey { Survey { query } }

pub fn Survey.with_column(self, history: History, x: Coordinate) -> Survey {
  var extended = self, previous_point: Point? = none
  for row in history.marks_in_column(@query.area, x).reversed() {
    (point, mark) = (row.key().0, row.value())
    if @query.from <= mark.time <= @query.until and extended.includes(mark.painter) {
      extended.add(mark, is_showing: previous_point != point)
    }

    previous_point = point
  }

  extended
}

fn Survey.includes(self, painter: Name) -> Bool {
  @query.after < painter and not (@first_left_out is some(end) and end <= painter)
}

fn Survey.add(edit self, mark: Mark, is_showing: Bool) {
  before = @tallies.get(mark.painter)
    else Tally { marks: 0, showing: 0, first: mark.time, last: mark.time }
  _ = @tallies.put(mark.painter, Tally {
    marks: before.marks + 1,
    showing: before.showing + Int(is_showing),
    first: min(before.first, mark.time),
    last: max(before.last, mark.time),
  })

  if @tallies.size > max_painters { @first_left_out = @tallies.pop_last()?.key }
}
