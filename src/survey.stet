// Finds who has marks in an area, a column of pixels at a time.
import sorted { SortedMap }
import ./counts { covered, covered_among, covered_left_of }
import ./geometry { Area, Coordinate, Point }
import ./history { History, Mark, MarkKey }
import ./painters { Name }
import ./strikes { Target }

const max_painters = 100

// Both ends of the span are included. Only painters whose names follow `after` are listed.
pub data Query { area: Area, from: Moment, until: Moment, after: Text }

spec fn Query.target(self, painter: Name) -> Target {
  Target { painter, from: @from, until: @until, area: @area }
}

// One painter's marks in the area and the span. Those that are `showing` are their pixel's latest.
pub data Tally { marks: Int, showing: Int, first: Moment, last: Moment }

pub type Survey {
  query: Query,
  pub readonly tallies: SortedMap<Name, Tally> = SortedMap(),

  // Names from this one on aren't tallied, so a survey stays small however many have painted.
  pub readonly first_left_out: Name? = none,
}
  claim @tallies.is_valid()
  claim every entry in @tallies.entries() { is_on_page(@query.after, entry.key, @first_left_out) }
  claim @tallies.size <= 100 and if @first_left_out is not none { @tallies.size == 100 }

// Whether a name belongs on the page that follows `after` and stops before `end`.
fn is_on_page(after: Str, painter: Name, end: Name?) -> Bool {
  after < painter and not (end is some(name) and name <= painter)
}

fn Survey.includes(self, painter: Name) -> Bool {
  is_on_page(@query.after, painter, @first_left_out)
}

spec fn Survey.marks_of(self, painter: Name) -> Int { @tallies.get(painter)?.marks else 0 }

spec fn Survey.has_counted_left_of(self, history: History, x: Int) -> Bool {
  every painter: Name {
    if @includes(painter) {
      @marks_of(painter) == covered_left_of(history, @query.target(painter), x)
    }
  }
}

pub fn Survey.new(query: Query) -> Survey {
  claim result.query == query
  claim every history: History { result.has_counted_left_of(history, query.area.first.x) }

  Survey { query }
}

pub fn Survey.with_column(self, history: History, x: Coordinate) -> Survey {
  claim result.query == @query
  claim if @query.area.first.x <= x <= @query.area.last.x and @has_counted_left_of(history, x) {
    result.has_counted_left_of(history, x + 1)
  }

  var extended = self, previous_point: Point? = none
  spec var walked: List<MarkKey> = []
  for row in history.marks_in_column(@query.area, x).reversed() {
    invariant counts.has_walked(walked, _rest.plan.rows, _rest.rows_left())
    invariant every painter: Name {
      if @query.area.first.x <= x <= @query.area.last.x and extended.includes(painter) {
        @includes(painter)
          and extended.marks_of(painter)
            == @marks_of(painter) + covered_among(history, @query.target(painter), walked)
      }
    }

    spec walked = walked + [row.key()]
    (point, mark) = (row.key().0, row.value())
    if @query.from <= mark.time <= @query.until and extended.includes(mark.painter) {
      extended.add(mark, is_showing: previous_point != point)
    }

    previous_point = point
  }

  prove every painter: Name {
    covered_left_of(history, @query.target(painter), x + 1)
      == covered_left_of(history, @query.target(painter), x)
        + covered_among(history, @query.target(painter), walked)
  } by {
    counts.columns_add_up(history, @query.target(painter), x, walked)
  }

  extended
}

fn Survey.add(edit self, mark: Mark, is_showing: Bool) {
  proved require @includes(mark.painter)
  claim @query == old @query
  claim every painter: Name {
    if @includes(painter) {
      (old self).includes(painter)
        and @marks_of(painter) == (old self).marks_of(painter) + Int(painter == mark.painter)
    }
  }

  before = @tallies.get(mark.painter)
    else Tally { marks: 0, showing: 0, first: mark.time, last: mark.time }
  _ = @tallies.put(mark.painter, Tally {
    marks: before.marks + 1,
    showing: before.showing + Int(is_showing),
    first: min(before.first, mark.time),
    last: max(before.last, mark.time),
  })

  if @tallies.size > max_painters { @first_left_out = @tallies.pop_last()?.key }
}

// After the last column, a painter's `marks` is how many a strike of that area and span covers.
pub proof fn counts_what_a_strike_covers(survey: Survey, history: History, painter: Name) {
  require survey.has_counted_left_of(history, survey.query.area.last.x + 1)
  claim if survey.tallies.get(painter) is some(tally) {
    tally.marks == covered(history, survey.query.target(painter))
  }

  // Nobody with such marks is missed, unless a full page of names comes before theirs.
  claim if survey.query.after < painter and covered(history, survey.query.target(painter)) > 0 {
    survey.tallies.has(painter)
      or (survey.tallies.size == 100
        and every entry in survey.tallies.entries() { entry.key < painter })
  }
}
