import ./drawing { Stroke, StrokeId }
import ./geometry { Coordinate, Point }
import ./paint { Ration }
import ./shapes { Shape }
import ./tile { Color }

const plenty = Ration { capacity: 1000, refill_interval: 1s }

fn at(second: Int) -> Moment { Moment.from_seconds(second) }

fn State.draw(edit self, painter: Name, shape: Shape, color: Color, second: Int) {
  if not @painters.has(painter) { @painters.enroll(painter, painter, plenty, at(0)) }
  badge = @painters.sign_in(painter) else panic("the painter was enrolled")
  _ = drawing.draw(edit self, badge, Stroke { shape, color }, plenty, at(second))
}

fn State.dot(edit self, painter: Name, x: Coordinate, color: Color, second: Int) {
  @draw(painter, :dot(Point { x, y: 0 }), color, second)
}

fn State.finish(edit self, id: Str) -> Int {
  loop {
    if outcome(self, id) is some(marks_removed) { return marks_removed }
    run_batch(edit self, id, batch_size: 2)
  }
}

fn State.strike(edit self, painter: Name, from: Int, until: Int) -> Int {
  id: Text = "{@strikes.size()}"
  begin(edit self, id, "mod", Target { painter, from: at(from), until: at(until) }, at(0))
  @finish(id)
}

fn State.top_row(self, width: Size) -> List<Color> {
  copy @picture.tile(Point { x: 0, y: 0 }.tile()).colors[..width]
}

test "a strike uncovers what's beneath, and leaves what was painted over it" {
  var state = State {}
  state.dot("ann", 0, 1, second: 1)
  for x in 0..4 { state.dot("vandal", x, 9, second: 2) }
  state.dot("ann", 2, 2, second: 3)
  state.dot("ann", 3, 9, second: 3)

  expect state.strike("vandal", 0, 9) == 4
  expect state.top_row(4) == [1, 0, 2, 9]
  expect state.strike("vandal", 0, 9) == 0
}

test "a span includes both of its ends, and nothing else" {
  var state = State {}
  for x in 0..5 { state.dot("vandal", x, 9, second: x) }
  expect state.strike("vandal", 1, 3) == 3
  expect state.top_row(5) == [9, 0, 0, 0, 9]
}

test "a mark that was struck while it was covered never shows again" {
  var state = State {}
  for color, painter in ["ann", "ann2", "an"] { state.dot(painter, 0, u8(color + 1), second: 5) }
  expect state.strike("ann2", 5, 5) == 1 and state.top_row(1) == [3]
  expect state.strike("an", 5, 5) == 1 and state.top_row(1) == [1]
}

test "the latest mark is the one painted last, even if the clock went back" {
  var state = State {}
  state.dot("ann", 0, 1, second: 9)
  state.dot("vandal", 0, 9, second: 8)
  state.dot("bob", 0, 2, second: 7)
  expect state.strike("vandal", 0, 9) == 1 and state.top_row(1) == [2]
}

test "what's painted while a strike is under way stays" {
  var state = State {}
  for x in 0..3 { state.dot("vandal", x, 9, second: 1) }
  begin(edit state, "id", "mod", Target { painter: "vandal", from: at(0), until: at(9) }, at(1))
  run_batch(edit state, "id", batch_size: 1)
  expect state.top_row(4) == [0, 9, 9, 0]

  state.dot("ann", 2, 1, second: 1)
  state.dot("vandal", 3, 8, second: 1)
  expect state.finish("id") == 3
  expect state.top_row(4) == [0, 0, 1, 8]
}

test "a vandal who goes on painting can't keep a strike from finishing" {
  var state = State {}
  state.dot("vandal", 0, 9, second: 1)
  begin(edit state, "id", "mod", Target { painter: "vandal", from: at(0), until: at(99) }, at(1))
  for second in 2..20 {
    for x in 1..4 { state.dot("vandal", x, 8, second) }
    if outcome(state, "id") is none { run_batch(edit state, "id", batch_size: 2) }
  }

  expect outcome(state, "id") == 1
  expect state.top_row(4) == [0, 8, 8, 8]
}

test "a strike finds its marks behind later ones that have an earlier time" {
  var state = State {}
  state.dot("vandal", 0, 9, second: 9)
  begin(edit state, "id", "mod", Target { painter: "vandal", from: at(0), until: at(9) }, at(9))
  for x in 1..4 { state.dot("vandal", x, 8, second: 1) }
  expect state.finish("id") == 1
  expect state.top_row(4) == [0, 8, 8, 8]
}

test "a strike that's under way passes over a stroke that's undone, and doesn't count it" {
  var state = State {}
  for x in 0..3 { state.dot("vandal", x, 9, second: 1) }
  begin(edit state, "id", "mod", Target { painter: "vandal", from: at(0), until: at(9) }, at(1))
  run_batch(edit state, "id", batch_size: 1)

  // The strike has just removed the first dot, and has yet to reach the others.
  (revision, struck) = each((1, 3), (2, 2), (3, 2))
  badge = state.painters.sign_in("vandal") else panic("the vandal was enrolled")
  drawing.undo(edit state, badge, StrokeId { time: at(1), revision })
  expect state.finish("id") == struck and state.top_row(3) == [0, 0, 0]
}

// ## Areas

fn row(y: Coordinate) -> Shape { :line(Point { x: 0, y }, Point { x: 5, y }) }

fn vandal_in_top_row(left: Coordinate, right: Coordinate) -> Target {
  area = Area { first: Point { x: left, y: 0 }, last: Point { x: right, y: 0 } }
  Target { painter: "vandal", from: at(0), until: at(9), area }
}

fn State.strike_between(edit self, left: Coordinate, right: Coordinate) -> Int {
  id: Text = "{@strikes.size()}"
  begin(edit self, id, "mod", vandal_in_top_row(left, right), at(0))
  @finish(id)
}

test "a line that crosses an area's edge keeps its marks outside, with their time and place" {
  var state = State {}
  state.draw("ann", row(0), 1, second: 1)
  state.draw("vandal", row(0), 9, second: 2)
  state.dot("bob", 5, 2, second: 3)

  expect state.strike_between(2, 3) == 2 and state.top_row(6) == [9, 9, 1, 1, 9, 2]
  expect state.strike("bob", 3, 3) == 1 and state.top_row(6) == [9, 9, 1, 1, 9, 9]
  expect state.strike("vandal", 2, 2) == 4 and state.top_row(6) == [1, 1, 1, 1, 1, 1]
}

test "a stroke that's struck piece by piece has each mark counted once, and is then forgotten" {
  var state = State {}
  state.draw("vandal", row(0), 9, second: 1)
  for (left, right, count) in [(1, 2, 2), (1, 2, 0), (0, 3, 2), (3, 9, 2)] {
    expect state.history.strokes_between("vandal", at(0), at(9), none, 9, 1).size == 1
    expect state.strike_between(left, right) == count
  }

  expect state.history.strokes_between("vandal", at(0), at(9), none, 9, 1) == []
}

test "strokes outside the area fill batches too, but leave no gap in the versions" {
  var state = State {}
  for y in reverse 0..4 { state.draw("vandal", row(y), 9, second: 1) }
  begin(edit state, "id", "mod", vandal_in_top_row(0, 1), at(1))
  for _ in 0..3 { run_batch(edit state, "id", batch_size: 6) }
  expect state.top_row(3) == [9, 9, 9]

  expect state.finish("id") == 2 and state.top_row(3) == [0, 0, 9]
  expect state.picture.revision() == 5
}

test "a strike of an area spares what's painted there while it's under way" {
  var state = State {}
  state.draw("vandal", row(0), 9, second: 1)
  begin(edit state, "id", "mod", vandal_in_top_row(0, 1), at(1))
  state.dot("vandal", 1, 8, second: 1)
  expect state.finish("id") == 2 and state.top_row(3) == [0, 8, 9]
}
