// Works out what striking an area would do, a column of pixels at a time.
import ./counts { covered, covered_among, covered_left_of }
import ./geometry { Area, Coordinate, Point }
import ./history { History, MarkKey }
import ./state { State }
import ./strikes { Strike, Target }
import ./tile { blank, Color, Revision }

// How many marks the strike would remove, and the colors that it would leave, in reading order.
pub data Preview { marks: Int, colors: List<Color> }

spec fn is_spared(history: History, target: Target, point: Point, at: Revision) -> Bool {
  history.mark(point, at) is some(mark) and not target.covers(point, mark)
}

// Whether `color` is that of the pixel's latest mark that's spared, or is blank if none is.
spec fn would_show(history: History, target: Target, point: Point, color: Color) -> Bool {
  (color == blank and every at: Revision { not is_spared(history, target, point, at) })
    or any top: Revision {
      is_spared(history, target, point, top)
        and history.mark(point, top)?.color == color
        and every at: Revision { at <= top or not is_spared(history, target, point, at) }
    }
}

spec fn Preview.is_of_column(self, history: History, target: Target, x: Int) -> Bool {
  @marks == covered_left_of(history, target, x + 1) - covered_left_of(history, target, x)
    and @colors.size == target.area.height()
    and every point: Point {
      if point.x == x and target.area.has(point) {
        would_show(history, target, point, @colors[point.y - target.area.first.y])
      }
    }
}

spec fn are_columns_of(columns: [Preview], history: History, target: Target) -> Bool {
  every i in 0..columns.size {
    columns[i].is_of_column(history, target, target.area.first.x + i)
  }
}

spec fn Preview.color_at(self, area: Area, point: Point) -> Color? {
  @colors.get((point.y - area.first.y) * area.width() + point.x - area.first.x)
}

spec fn Preview.is_of(self, history: History, target: Target) -> Bool {
  @marks == covered(history, target) and every point: Point {
    if target.area.has(point) {
      @color_at(target.area, point) is some(color) and would_show(history, target, point, color)
    }
  }
}

pub fn Preview.of_column(history: History, target: Target, x: Coordinate) -> Preview {
  claim result.is_of_column(history, target, x)

  var marks = 0, colors = List.filled(target.area.height(), blank)

  // `tops` has the latest spared mark that the walk has met at each pixel.
  spec var tops = SpecMap<Point, Revision>()
  spec var walked: List<MarkKey> = []
  for row in history.marks_in_column(target.area, x) {
    invariant marks == covered_among(history, target, walked)
    invariant counts.has_walked(walked, _rest.plan.rows, _rest.rows_left())
    invariant every pixel: Point {
      if pixel.x == x and target.area.has(pixel) {
        match tops.get(pixel) {
          none => colors[pixel.y - target.area.first.y] == blank
          some(top) => {
            is_spared(history, target, pixel, top)
              and history.mark(pixel, top)?.color == colors[pixel.y - target.area.first.y]
          }
        }
      }
    }

    invariant every pixel: Point {
      every at: Revision {
        if pixel.x == x and target.area.has(pixel) and is_spared(history, target, pixel, at) {
          (_rest.rows_left().get((pixel, at)) is none)
            == (tops.get(pixel) is some(top) and at <= top)
        }
      }
    }

    spec walked = walked + [row.key()]
    (point, mark) = (row.key().0, row.value())
    if target.covers(point, mark) {
      marks += 1
    } else {
      colors[point.y - target.area.first.y] = mark.color
      spec tops = tops.with_entry(point, row.key().1)
    }
  }

  proof counts.columns_add_up(history, target, x, walked)
  Preview { marks, colors }
}

// Puts the previews of an area's columns side by side.
pub fn Preview.join(area: Area, columns: [Preview]) -> Preview {
  claim every history: History {
    every target: Target {
      if target.area == area
          and columns.size == area.width()
          and are_columns_of(columns, history, target) {
        result.is_of(history, target)
      }
    }
  }

  prove every history: History {
    every target: Target {
      if are_columns_of(columns, history, target) {
        columns.sum(column => column.marks)
          == covered_left_of(history, target, target.area.first.x + columns.size)
      }
    }
  } by {
    marks_add_up(columns, history, target)
  }

  width = area.width()
  Preview {
    marks: columns.sum(column => column.marks),
    colors: List.filled_by(width * area.height(), i => columns[i % width].colors[i / width]),
  }
}

proof fn marks_add_up(columns: [Preview], history: History, target: Target) {
  require are_columns_of(columns, history, target)
  claim columns.sum(column => column.marks)
    == covered_left_of(history, target, target.area.first.x + columns.size)

  if not columns.is_empty() { marks_add_up(columns[..columns.size - 1], history, target) }
}

// If nothing else is painted, undone or struck in between, a strike leaves just what its preview
// showed.
pub proof fn comes_true(preview: Preview, before: State, order: Strike, after: State) {
  require before.is_consistent(), after.is_consistent(), order.is_all_that_happened(before, after)
  require preview.is_of(before.history, order.target)
  claim every point: Point {
    if order.target.area.has(point) {
      preview.color_at(order.target.area, point) == after.picture.color_at(point)
    }
  }

  claim preview.marks == before.history.mark_count() - after.history.mark_count()

  counts.all_are_removed(before, order, after)
}
