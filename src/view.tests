// A viewer on a slow network, who pans and drops tiles while requests and updates are on their way.
import sim
import /test/support/client { Message, Rectangle, Screen }
import ./geometry { Point }
import ./picture { Dot }
import ./protocol

// The runs use a row of three tiles, of which the last is in another region.
const columns: List<Int> = [14, 15, 16]

// ## The server

// The colors that each tile has had at each revision, which are worked out with no tiles' help.
type Past { revisions: List<Map<Int, List<u8>>> }

fn Past.new() -> Past {
  Past { revisions: [Map.of(columns, column => (column, List.filled(1024, u8(0))))] }
}

fn Past.colors(self, column: Int, revision: Int) -> read List<u8> { @revisions[revision][column] }

// A message, with the revision that the picture had when it was sent.
data Sent { message: Message, revision: Int }

type Server { picture: Picture = Picture(), past: Past = Past(), view: View? = none }

// Paints one of a few pixels, so that changes often cover each other, or else most of a tile.
fn Server.paint(edit self) {
  (column, color) = (sim.one_of(columns), u8(Sim.below(3)))
  offsets: List<Int> = if Sim.below(12) == 0 { List.filled_by(300, i => i) } else { [Sim.below(3)] }
  _ = @picture.show(offsets.map(offset => Dot {
    point: Point { x: column * 32 + offset % 32, y: offset / 32 },
    color,
  }))

  var tiles = @past.revisions[@past.revisions.size - 1]
  for offset in offsets { tiles[column][offset] = color }
  @past.revisions.push(tiles)
}

// Catches the viewer up in at most `count` regions.
fn Server.send_updates(edit self, edit outgoing: Deque<Sent>, count: Size) {
  edit view = @view else return
  for region in view.stale_regions(@picture).first_items(count) {
    catch_up = view.catch_up(@picture, region)
    var bytes = catch_up.updates.flat_map(protocol.update_frame)
    for message in client.take_messages(edit bytes) {
      outgoing.push_back(Sent { message, revision: @picture.revision() })
    }

    view.record_sent(catch_up)
  }
}

fn Server.answer(edit self, request: [u8], edit outgoing: Deque<Sent>) {
  :watch(viewport, held_tiles) = protocol.parse(request[2..]) else panic("not a watch")
  @view = View(viewport, held_tiles)
  @send_updates(edit outgoing, columns.size)
  outgoing.push_back(Sent { message: :ok, revision: @picture.revision() })
}

// ## The viewer

type Viewer { screen: Screen = Screen(), area: Rectangle, unanswered: Int = 0 }

fn any_area() -> Rectangle {
  first = Sim.below(3)
  Rectangle { x: columns[first] * 32, y: 0, width: 32 * (1 + Sim.below(3 - first)), height: 1 }
}

fn Viewer.pan(edit self, area: Rectangle) -> List<u8> {
  @area = area
  @unanswered += 1
  client.watch(area, @screen.held().filter(tile => area.touches(tile.column, tile.row)))
}

fn Viewer.expect_to_see(self, past: Past, revision: Int) {
  for column in columns {
    if @area.touches(column, 0) {
      expect @screen.colors(column, 0) == past.colors(column, revision)
    }
  }
}

fn Viewer.receive(edit self, sent: Sent, past: Past) {
  if @screen.apply([sent.message]) == [:ok] {
    @unanswered -= 1
    if @unanswered == 0 { @expect_to_see(past, sent.revision) }
  }

  // A tile may be old, but it's never a mix of two times.
  for tile in @screen.held() {
    expect @screen.colors(tile.column, 0) == past.colors(tile.column, Int(tile.version))
  }
}

// ## Runs

type Step = paint | pan | drop_tiles | answer | send_update | receive

test "a viewer who pans and drops tiles while updates are on their way ends up with the picture" {
  set_time_limit(120s)
  simulate(() => {
    var server = Server {}, viewer = Viewer { area: any_area() }
    var requests = Deque<List<u8>>(), messages = Deque<Sent>()
    requests.push_back(viewer.pan(any_area()))
    for _ in 0..60 {
      match sim.one_of(Step.all) {
        :paint => server.paint()
        :pan => requests.push_back(viewer.pan(any_area()))
        :drop_tiles => viewer.screen.drop_tiles_outside(viewer.area)
        :answer => while Sim.below(3) > 0 and requests.pop_front() is some(request) {
          server.answer(request, edit messages)
        }
        :send_update => server.send_updates(edit messages, 1)
        :receive => while Sim.below(4) > 0 and messages.pop_front() is some(sent) {
          viewer.receive(sent, server.past)
        }
      }
    }

    while requests.pop_front() is some(request) { server.answer(request, edit messages) }
    server.send_updates(edit messages, columns.size)
    while messages.pop_front() is some(sent) { viewer.receive(sent, server.past) }
    viewer.expect_to_see(server.past, server.picture.revision())
  })
}
