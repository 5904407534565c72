// Works out what striking an area would do, a column of pixels at a time.
import ./geometry { Area, Coordinate }
import ./history { History }
import ./strikes { Target }
import ./tile { blank, Color }

// How many marks the strike would remove, and the colors that it would leave, in reading order.
pub data Preview { marks: Int, colors: List<Color> }

pub fn Preview.of_column(history: History, target: Target, x: Coordinate) -> Preview {
  var marks = 0, colors = List.filled(target.area.height(), blank)
  for row in history.marks_in_column(target.area, x) {
    (point, mark) = (row.key().0, row.value())
    if target.covers(point, mark) {
      marks += 1
    } else {
      colors[point.y - target.area.first.y] = mark.color
    }
  }

  Preview { marks, colors }
}

// Puts the previews of an area's columns side by side.
pub fn Preview.join(area: Area, columns: [Preview]) -> Preview {
  width = area.width()
  Preview {
    marks: columns.sum(column => column.marks),
    colors: List.filled_by(width * area.height(), i => columns[i % width].colors[i / width]),
  }
}
