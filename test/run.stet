// Runs the built server on real sockets, with the largest requests and many clients, and prints how
// long each part takes.
import exec
import net
import settings
import tasks
import ./support/caller { Caller }
import ./support/client { Message, Rectangle }

const moderator_token: Literal = "the-moderators-long-token"

// It's out of line with the tiles, so that it touches as many as it can.
const largest_view = Rectangle { x: 31, y: 31, width: 2048, height: 2048 }
const tiles_across_view = 65

fn new_painter(port: net.Port, name: Str) -> Caller {
  var moderator = Caller(port, client.sign_in(moderator_token))
  :enrolled(token) = moderator.ask(client.enroll(name)) else panic("a painter wasn't enrolled")
  Caller(port, client.sign_in(token))
}

fn check(holds: Bool, what: Str) {
  if not holds { panic("expected that {what}") }
}

fn timed<E>(name: Str, part: fn() fails E) {
  start = Clock.monotonic()
  part()
  Console.print("{name}: {(Clock.monotonic() - start).ms()} ms")
}

fn try_largest_fill(port: net.Port) {
  var painter = new_painter(port, "filler")
  (wall, edge) = (65_535 - 64, 65_535)
  painter.draw([client.line(3, wall, wall, wall, edge), client.line(3, wall, wall, edge, wall)], 65)
  timed("the largest fill", () => painter.draw([client.fill(5, edge, edge, 4096)], 4096))
  _ = painter.ask(client.watch(Rectangle { x: wall, y: wall, width: 65, height: 65 }))
  check(painter.screen.count(5) == 4096, "the whole fill is shown")
  timed("undoing it", () => check(painter.ask(client.undo()) == :ok, "the fill is undone"))
  check(painter.screen.count(5) == 0 and painter.screen.count(3) == 129, "only the walls are left")
}

fn try_largest_view_and_strike(port: net.Port) {
  var vandal = new_painter(port, "vandal"), ann = new_painter(port, "ann")
  lines = List.filled_by(tiles_across_view, row => client.line(9, 0, row * 32, 4095, row * 32))
  timed("65 of the longest lines", () => vandal.draw(lines, 4096))

  var moderator = Caller(port, client.sign_in(moderator_token))
  timed("the largest view", () => { _ = moderator.ask(client.watch(largest_view)) })
  held = moderator.screen.held()
  check(held.size == tiles_across_view * tiles_across_view, "every tile in view is sent")
  timed("the same, with every tile held", () => {
    _ = moderator.ask(client.watch(largest_view, held))
  })

  timed("a strike of 266,240 marks", () => {
    moderator.socket.add(client.strike_everything("vandal"))
    dots = List.filled_by(20, i => client.dot(1, 0, i * 96))
    timed("20 dots during a strike", () => ann.draw(dots, 1))
    check(moderator.replies(1) == [:struck(266_240)], "every mark is struck")
  })

  _ = moderator.ask(client.inspect(0, 0))  // Any reply brings the view up to date.
  check(
    moderator.screen.count(9) == 0 and moderator.screen.count(1) == 20,
    "only the dots are left",
  )
}

// Sends a moderator's request, and has `painter` repeat a stroke until it's answered, up to ten
// times. Returns the reply, and how many strokes were drawn.
fn ask_while_drawing(
  port: net.Port,
  request: List<u8>,
  edit painter: Caller,
  stroke: List<u8>,
) -> (Message, Int) {
  var moderator = Caller(port, client.sign_in(moderator_token)), strokes = 0
  moderator.socket.add(request)
  while strokes < 10 and not moderator.has_input() {
    check(painter.ask(stroke) is :drawn(..), "others can go on painting")
    strokes += 1
  }

  (moderator.replies(1)[0], strokes)
}

// Bob's lines cross the whole area, so a reply that mixed two moments would have part of one.
fn try_largest_areas(port: net.Port) {
  area = Rectangle { x: 1000, y: 20_000, width: 2048, height: 2048 }
  var van = new_painter(port, "van"), bob = new_painter(port, "bob")
  van.draw(List.filled_by(32, i => client.line(9, 900, area.y + i, 3099, area.y + i)), 2200)
  across = client.line(1, area.x, area.y, area.x + 2047, area.y)
  bob.draw([across], 2048)

  timed("three of the largest surveys and previews", () => {
    var has_drawn_meanwhile = false
    for _ in 0..3 {
      (survey, strokes) = ask_while_drawing(port, client.survey(area), edit bob, across)
      check(
        survey is :surveyed(0, [("bob", marks, 2048, _, _), ("van", 65_536, 63_488, _, _)])
          and marks % 2048 == 0,
        "a survey describes one moment",
      )
      if strokes > 1 { has_drawn_meanwhile = true }
      request = client.preview("bob", Rectangle { ..area, width: 256, height: 256 })
      (preview, _) = ask_while_drawing(port, request, edit bob, across)
      check(preview is :previewed(marks, _) and marks % 256 == 0, "a preview describes one moment")
    }

    check(has_drawn_meanwhile, "others paint during a survey")
  })

  timed("a strike of 65,536 marks in the largest area", () => {
    request = client.strike_area("van", area)
    (reply, strokes) = ask_while_drawing(port, request, edit bob, client.dot(1, area.x, area.y))
    check(reply == :struck(65_536) and strokes > 1, "others paint while an area is struck")
  })
}

fn try_crowd(port: net.Port) {
  area = Rectangle { x: 9000, y: 9000, width: 100, height: 100 }
  var viewers = List.filled_by(200, _ => Caller(port, client.watch(area)))
  var painters = List.filled_by(50, i => new_painter(port, "painter-{i}"))
  timed("5,000 dots from 50 painters to 200 viewers", () => {
    tasks.each(edit painters, (row, painter) => {
      painter.draw(List.filled_by(100, i => client.dot(2, area.x + i, area.y + row)), 1)
    })

    for edit viewer in viewers {
      while viewer.screen.count(2) < 5000 { _ = viewer.receive() }
    }
  })
}

// The server has to have room for just 64 connections.
fn try_full_audience(port: net.Port) {
  var callers = List.filled_by(64, _ => Caller.greet(port))
  for i in 0..64 {
    reply = callers[i].ask(client.watch(Rectangle { x: 0, y: 0, width: 1, height: 1 }))
    check(reply == if i < 48 { :ok } else { :refused("try_later") }, "three quarters may look on")
  }

  var moderator = Caller(port, client.sign_in(moderator_token))
  check(moderator.ask(client.strike_everything("ann")) == :struck(20), "a moderator can strike")
  for i in 0..64 {
    check(callers[i].is_open() == (i != 48), "only the earliest stranger makes way")
  }

  _ = tasks.sleep(11s)
  for i in 0..64 {
    check(callers[i].is_open() == (i < 48), "only the onlookers may stay")
  }
}

fn with_server<E>(variables: [exec.EnvVar], trial: fn(net.Port) fails E) {
  program = Env.get("PROGRAM") else panic("PROGRAM isn't set")
  port = settings.port("PORT") else panic("PORT isn't set")
  command = exec.any_program(program, ["--listen", "127.0.0.1:{port}", "--paint", "1000000"])
  moderators = exec.EnvVar { name: "MODERATORS", value: "mod:{moderator_token}" }
  :started(server) = exec.start(command, exec.Start {
    output: :pipe,
    error: :inherit,
    settings: variables + [moderators],
  }) else panic("the server didn't start")

  check(Exec.stream(server, :output)?.next() is not none, "the server listens")

  trial(port)
  check(exec.stop(server, :term, 10s) is :exited(0), "the server stops cleanly")
}

fn main() {
  with_server([], port => {
    try_largest_fill(port)
    try_largest_view_and_strike(port)
    try_largest_areas(port)
    try_crowd(port)
  })

  with_server([exec.EnvVar { name: "STET_MEMORY", value: "64M" }], try_full_audience)
}
