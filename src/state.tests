// Compares the server's logic with a plain model that's written from the spec, over random runs.
import sim
import /test/support/client { Message, Rectangle, Screen, Span, Tally }
import ./drawing { StrokeId }
import ./paint { Ration }
import ./preview { Preview }
import ./protocol { Reply }
import ./survey { Survey }
import ./view { View }

// The runs stay in a small square around the place where four regions meet.
const low = 492
const high = 531
const capacity = 2000
const names: List<Text> = ["ann", "bob", "cy"]

// ## The model

type Place = (Int, Int)

data ModelMark { place: Place, painter: Text, ms: Int, color: u8, stroke: Int }

fn ModelMark.is_in(self, area: Rectangle, span: Span) -> Bool {
  (x, y) = @place
  area.x <= x < area.x + area.width
    and area.y <= y < area.y + area.height
    and span.from <= u64(@ms) <= span.until
}

// `marks` is in the order that they were painted. Paint refills at a unit each millisecond.
type Model {
  marks: List<ModelMark> = [],
  paint: Map<Text, Int> = Map.of(names, name => (name, capacity)),
  ms: Int = 0,
  strokes_drawn: Int = 0,
  last_strokes: Map<Text, Int> = Map(),
}

fn Model.colors(self) -> Map<Place, u8> {
  var colors = Map<Place, u8>()
  for mark in @marks { colors[mark.place] = mark.color }
  colors
}

fn Model.packed_colors(self, area: Rectangle) -> List<u8> {
  colors = @colors()
  var bytes = List.filled((area.width * area.height + 1) / 2, u8(0))
  for i in 0..area.width * area.height {
    color = colors.get((area.x + i % area.width, area.y + i / area.width)) else 0
    bytes[i / 2] += if i % 2 == 0 { color << 4 } else { color }
  }

  bytes
}

fn Model.survey(self, area: Rectangle, span: Span) -> List<Tally> {
  var latest = Map<Place, Int>()
  for i, mark in @marks { latest[mark.place] = i }
  names.filter_map(name => {
    theirs = List
      .filled_by(@marks.size, i => i)
      .filter(i => @marks[i].painter == name and @marks[i].is_in(area, span))
    showing = theirs.count(i => latest.get(@marks[i].place) == i)
    times = theirs.map(i => u64(@marks[i].ms))
    some((copy name, u64(theirs.size), u32(showing), try times.min(), try times.max()))
  })
}

fn Model.wait(edit self, ms: Int) {
  @ms += ms
  for name in names { @paint[name] = min(@paint_of(name) + ms, capacity) }
}

fn Model.paint_of(self, name: Str) -> Int { @paint.get(name) else panic("an unknown painter") }

// Returns the paint that's left, or none if the stroke is refused.
fn Model.draw(edit self, painter: Str, color: u8, places: [Place]) -> Int? {
  left = @paint_of(painter) - places.size
  if left < 0 { return none }
  @paint[painter] = left
  @strokes_drawn += 1
  @last_strokes[painter] = @strokes_drawn
  for place in places {
    @marks.push(ModelMark { place, painter, ms: @ms, color, stroke: @strokes_drawn })
  }

  left
}

// Returns false if there's no stroke to take back.
fn Model.undo(edit self, painter: Str) -> Bool {
  stroke = @last_strokes.swap_remove(painter) else return false
  @marks.retain(mark => mark.stroke != stroke)
  true
}

fn Model.fill(edit self, painter: Str, color: u8, start: Place, limit: Int) -> Int? {
  colors = @colors()
  var filled = Set<Place>(), edge = Set.of([start])
  while not edge.is_empty() {
    filled.add_all(edge)
    if filled.size > limit { return none }
    around = edge.keys().flat_map(((x, y)) => [(x + 1, y), (x - 1, y), (x, y + 1), (x, y - 1)])
    alike = around.filter(place => (colors.get(place) else 0) == (colors.get(start) else 0))
    edge = Set.of(alike).difference(filled)
  }

  @draw(painter, color, filled.keys())
}

// ## The real thing, from a request's bytes to a client's screen

const ration = Ration { capacity, refill_interval: 1ms }

// Each painter has one connection, which remembers their last stroke.
type LastStrokes = Map<Text, StrokeId>

fn State.draw(edit self, edit last: LastStrokes, painter: Str, request: [u8], ms: Int) -> Int? {
  :draw(stroke) = protocol.parse(request[2..]) else panic("not a stroke")
  badge = @painters.sign_in(painter) else panic("a painter's token is their name")
  receipt = drawing.draw(edit self, badge, stroke, ration, Moment.from_ms(ms)) catch _ {
    return none
  }

  last[painter] = receipt.id
  receipt.paint_left
}

fn State.undo(edit self, edit last: LastStrokes, painter: Str) -> Bool {
  badge = @painters.sign_in(painter) else panic("a painter's token is their name")
  id = drawing.prepare_undo(edit self, badge, last.swap_remove(painter)) catch :nothing_to_undo {
    return false
  }

  drawing.undo(edit self, badge, id)
  true
}

fn State.strike(edit self, request: [u8]) -> Int {
  :strike(target) = protocol.parse(request[2..]) else panic("not a strike")
  id: Text = "{@strikes.size()}"
  strikes.begin(edit self, id, "mod", target, Moment.epoch())
  loop {
    if strikes.outcome(self, id) is some(marks_removed) { return marks_removed }
    strikes.run_batch(edit self, id, batch_size: 30)
  }
}

// Returns a reply as the client reads it.
fn received(reply: Reply) -> List<Message> {
  var input = reply.frame()
  client.take_messages(edit input)
}

fn State.survey(self, request: [u8]) -> List<Message> {
  :survey(query) = protocol.parse(request[2..]) else panic("not a survey")
  var found = Survey(query)
  for x in query.area.columns() { found = found.with_column(@history, x) }
  received(:surveyed(found))
}

fn State.preview(self, request: [u8]) -> List<Message> {
  :preview(target) = protocol.parse(request[2..]) else panic("not a preview")
  columns = target.area.columns().map(x => Preview.of_column(@history, target, x))
  received(:previewed(Preview.join(target.area, columns)))
}

type Viewer { screen: Screen = Screen(), area: Rectangle, view: View }

fn view_of(area: Rectangle, screen: Screen) -> View {
  request = client.watch(area, screen.held())
  :watch(viewport, held_tiles) = protocol.parse(request[2..]) else panic("not a watch")
  View(viewport, held_tiles)
}

fn Viewer.new(area: Rectangle) -> Viewer { Viewer { area, view: view_of(area, Screen()) } }

fn Viewer.pan(edit self, area: Rectangle) {
  @area = area
  @view = view_of(area, @screen)
}

fn Viewer.expect_to_see(edit self, state: State, model: Model) {
  for region in @view.stale_regions(state.picture) {
    catch_up = @view.catch_up(state.picture, region)
    var input = catch_up.updates.flat_map(protocol.update_frame)
    expect @screen.apply(client.take_messages(edit input)) == []
    @view.record_sent(catch_up)
  }

  expect @view.stale_regions(state.picture) == []
  colors = model.colors()
  for x in @area.x..@area.x + @area.width {
    for y in @area.y..@area.y + @area.height {
      expect @screen.color_at(x, y) == (colors.get((x, y)) else 0)
    }
  }
}

// ## Runs

type Action = dot | row | column | fill | undo | strike | strike_area | wait

fn anywhere() -> Int { low + Sim.below(high - low + 1) }

fn clean_up(edit state: State, edit model: Model, painter: Str, area: Rectangle, span: Span) {
  expect state.survey(client.survey(area, span)) == [:surveyed(0, model.survey(area, span))]
  count_before = model.marks.size
  model.marks.retain(mark => not (mark.painter == painter and mark.is_in(area, span)))
  count = count_before - model.marks.size
  expect state.preview(client.preview(painter, area, span))
    == [:previewed(u64(count), model.packed_colors(area))]
  expect state.strike(client.strike_area(painter, area, span)) == count
}

fn act(
  edit state: State,
  edit last: LastStrokes,
  edit model: Model,
  action: Action,
  x: Int,
  y: Int,
) {
  painter = names[Sim.below(names.size)]
  color = u8(Sim.below(4))
  span = List.filled_by(high - low + 1, i => low + i)
  match action {
    :dot => {
      expect state.draw(edit last, painter, client.dot(color, x, y), model.ms)
        == model.draw(painter, color, [(x, y)])
    }
    :row => {
      expect state.draw(edit last, painter, client.line(color, low, y, high, y), model.ms)
        == model.draw(painter, color, span.map(at => (at, y)))
    }
    :column => {
      expect state.draw(edit last, painter, client.line(color, x, high, x, low), model.ms)
        == model.draw(painter, color, span.map(at => (x, at)))
    }
    :fill => {
      limit = 1 + Sim.below(3000)
      expect state.draw(edit last, painter, client.fill(color, x, y, limit), model.ms)
        == model.fill(painter, color, (x, y), limit)
    }
    :undo => expect state.undo(edit last, painter) == model.undo(painter)
    :strike => {
      from = Sim.below(model.ms / 50 + 1) * 50
      until = from + Sim.below(3) * 50
      count_before = model.marks.size
      model.marks.retain(mark => not (mark.painter == painter and from <= mark.ms <= until))
      expect state.strike(client.strike(painter, u64(from), u64(until)))
        == count_before - model.marks.size
    }
    :strike_area => {
      area = Rectangle { x: x - 15, y: y - 15, width: 1 + Sim.below(40), height: 1 + Sim.below(40) }
      from = u64(Sim.below(model.ms / 50 + 1) * 50)
      times = if Sim.below(2) == 0 { Span {} } else { Span { from, until: from + 50 } }
      clean_up(edit state, edit model, painter, area, times)
    }
    :wait => model.wait(50)
  }
}

test "paint, fills, undos, strikes and what viewers see all agree with the model" {
  set_time_limit(120s)
  simulate(() => {
    var state = State {}, last = LastStrokes(), model = Model {}
    for name in names { state.painters.enroll(name, name, ration, Moment.epoch()) }

    // A border gives large fills something to stop at, unless it's blank or gets struck.
    for edge in [low, high] {
      act(edit state, edit last, edit model, :row, edge, edge)
      act(edit state, edit last, edit model, :column, edge, edge)
    }

    square = Rectangle { x: low, y: low, width: high - low + 1, height: high - low + 1 }
    var steady = Viewer(square), roaming = Viewer(square)
    for _ in 0..46 {
      act(
        edit state,
        edit last,
        edit model,
        Action.all[Sim.below(Action.all.size)],
        anywhere(),
        anywhere(),
      )
      steady.expect_to_see(state, model)
      if Sim.below(3) == 0 {
        roaming.pan(Rectangle { x: anywhere(), y: anywhere(), width: 9, height: 9 })
      }

      if Sim.below(2) == 0 { roaming.expect_to_see(state, model) }
    }

    roaming.pan(square)
    roaming.expect_to_see(state, model)
  })
}
