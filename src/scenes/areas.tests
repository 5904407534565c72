// Tests the requests about an area: SURVEY, PREVIEW and STRIKE_AREA.
import tasks
import server/scenarios {
  becomes_true, checkpoint, close, kill, move_clock, set_disk_fault, start, wait,
}
import /test/support/client { Rectangle, Screen, Span, Tally }
import ./helpers {
  connect_as, enroll, fill_disk, join, look, marks_at, moderator_token, onlooker, receive, send,
  send_and_await, with_server,
}

with scenarios

const mural = Rectangle { x: 30, y: 5, width: 10, height: 1 }
const wide_view = Rectangle { x: 0, y: 0, width: 256, height: 256 }  // as large as a preview may be
const last_pixel = Rectangle { x: 65_535, y: 65_535, width: 1, height: 1 }

// When each of the four strokes on the mural was drawn.
data Times { ann_line: u64, van_line: u64, van_dot: u64, bob_dot: u64 }

// Has a painter draw over (x, 5), and returns the stroke's time.
fn draw_over(x: Int, painter: Str, stroke: [u8]) -> u64 {
  expect send(painter, stroke) is [:drawn(..)]
  [:marks([latest, ..])] = send("mod", client.inspect(x, 5)) else panic("the pixel has no mark")
  latest.time
}

// Starts the server, signs a moderator in on the connection "mod", and has the mural painted.
fn with_mural(scenario: fn(Times)) {
  with_server(paint: 20_000, () => {
    join(["ann", "bob", "van"])
    scenario(Times {
      ann_line: draw_over(31, "ann", client.line(12, 28, 5, 37, 5)),
      van_line: draw_over(31, "van", client.line(3, 25, 5, 44, 5)),
      van_dot: draw_over(31, "van", client.dot(5, 31, 5)),
      bob_dot: draw_over(33, "bob", client.dot(10, 33, 5)),
    })
  })
}

fn crash_and_restart() {
  kill()
  set_disk_fault(:ok)
  start([])
  close("mod")
  connect_as("mod", moderator_token)
}

// ## SURVEY

test "a survey lists who has marks in an area and a span, covered or not" {
  with_mural(times => {
    _ = onlooker("onlooker", wide_view)
    Times { ann_line, van_line, van_dot, bob_dot } = times
    ann: Tally = ("ann", 8, 0, ann_line, ann_line)
    bob: Tally = ("bob", 1, 1, bob_dot, bob_dot)
    van: Tally = ("van", 11, 9, van_line, van_dot)
    expect send("mod", client.survey(mural)) == [:surveyed(0, [ann, bob, van])]
    expect send("mod", client.survey(mural, Span { from: van_line, until: van_line }))
      == [:surveyed(0, [("van", 10, 8, van_line, van_line)])]
    expect send("mod", client.survey(mural, after: "b")) == [:surveyed(0, [bob, van])]
    expect send("mod", client.survey(mural, after: "van")) == [:surveyed(0, [])]
    expect send("mod", client.survey(Rectangle { ..mural, y: 6 })) == [:surveyed(0, [])]
    expect receive("onlooker") == []
  })
}

// Returns `more`, and each painter of the last pixel with their marks and how many are showing.
fn page_after(name: Str) -> (u8, List<(Text, Int, Int)>) {
  [:surveyed(more, tallies)] =
    send("mod", client.survey(last_pixel, after: name)) else panic("no survey")
  (more, tallies.map(((painter, marks, showing, _, _)) => (painter, Int(marks), Int(showing))))
}

test "a survey gives a hundred painters at a time" {
  set_time_limit(120s)
  with_mural(_ => {
    painters: List<(Text, Int, Int)> =
      List.filled_by(101, i => ("p{i.zero_pad(3)}", 1, Int(i == 100)))
    for (name, _, _) in painters {
      expect send("ann", client.sign_in(enroll(name)) + client.dot(1, 65_535, 65_535))
        is [:ok, :drawn(..)]
    }

    expect page_after("") == (1, copy painters[..100])
    expect page_after("p099") == (0, [("p100", 1, 1)])
    expect page_after("p000") == (0, copy painters[1..])
  })
}

test "a survey gives the lowest and highest times, even if the clock went back" {
  with_mural(times => {
    move_clock(-1h)
    earlier = draw_over(33, "bob", client.dot(1, 33, 5))
    expect send("mod", client.survey(mural, after: "ann")) is [:surveyed(0, [bob, _])]
      and bob == ("bob", 2, 1, earlier, times.bob_dot)
    expect send("mod", client.survey(mural, Span { until: earlier }))
      == [:surveyed(0, [("bob", 1, 1, earlier, earlier)])]
  })
}

test "marks that an unfinished strike hasn't yet removed still count" {
  with_mural(_ => {
    connect_as("other mod", moderator_token)
    for y in 10..14 {
      expect send("bob", client.line(9, 0, y, 1023, y)) is [:drawn(..)]
    }

    area = Rectangle { x: 0, y: 10, width: 1, height: 4 }
    set_disk_fault(:slow(3s))
    expect send("other mod", client.strike_area("bob", area)) == []
    expect becomes_true(1m, () => marks_at(0, 10) == [])
    expect send("mod", client.survey(area) + client.preview("bob", area))
      is [:surveyed(0, [("bob", 3, 3, _, _)]), :previewed(3, [0, 0])]
    set_disk_fault(:ok)
  })
}

// ## PREVIEW

test "a preview shows what a strike would leave, and changes nothing" {
  with_mural(times => {
    _ = onlooker("onlooker", wide_view)
    expect send("mod", client.preview("van", mural))
      == [:previewed(11, [0xcc, 0xca, 0xcc, 0xcc, 0x00])]
    expect send("mod", client.preview("van", mural, Span {
      from: times.van_line,
      until: times.van_line,
    })) == [:previewed(10, [0xc5, 0xca, 0xcc, 0xcc, 0x00])]

    expect send("mod", client.preview("van", Rectangle { x: 31, y: 4, width: 3, height: 3 }))
      == [:previewed(4, [0x00, 0x0c, 0xca, 0x00, 0x00])]
    expect receive("onlooker") == [] and marks_at(31, 5).size == 3
  })
}

test "a preview is at most 256 pixels each way" {
  with_mural(_ => {
    expect send("mod", client.preview("van", wide_view)) is [:previewed(21, colors)]
      and colors.size == 32_768
    for area in [Rectangle { ..mural, width: 257 }, Rectangle { ..mural, height: 257 }] {
      expect send("mod", client.preview("van", area)) == [:refused("out_of_range")]
    }
  })
}

test "many surveys and previews at once are all answered, each with all of a new line or none" {
  set_time_limit(120s)
  with_mural(_ => {
    for i in 0..6 { connect_as("mod-{i}", moderator_token) }
    both = client.survey(mural, after: "bob") + client.preview("van", mural)
    (answers, _) = simulate(
      only: [],
      () => tasks.all(
        () => tasks.map_index(6, i => send_and_await("mod-{i}", both, count: 2)),
        () => send("van", client.line(3, 30, 5, 39, 5)),
      ),
    )
    for replies in answers {
      expect replies is [:surveyed(0, [("van", surveyed, _, _, _)]), :previewed(previewed, _)]
        and (surveyed, previewed) is (11, 11) | (11, 21) | (21, 21)
    }
  })
}

// ## STRIKE_AREA

// Returns the colors where van's line was drawn.
fn along_the_line(screen: Screen) -> List<u8> {
  List.filled_by(20, i => screen.color_at(25 + i, 5))
}

test "striking an area reaches viewers, and leaves the rest of a line for a later strike" {
  with_mural(times => {
    var steady = onlooker("steady", wide_view), roaming = onlooker("roaming", wide_view)
    expect send("roaming", client.watch(last_pixel)) == [:ok]
    expect send("mod", client.strike_area("van", mural)) == [:struck(11)]

    expect steady.apply(receive("steady")) == []
    expect roaming.apply(send("roaming", client.watch(wide_view, roaming.held()))) == [:ok]
    for screen in [steady, roaming] {
      expect along_the_line(screen)
        == [3, 3, 3, 3, 3, 12, 12, 12, 10, 12, 12, 12, 12, 0, 0, 3, 3, 3, 3, 3]
    }

    expect send("mod", client.strike_area("van", mural)) == [:struck(0)]
    expect send("van", client.check_paint()) == [:paint(20_000 - 21)]

    crash_and_restart()
    expect send("mod", client.strike("van", times.van_line, times.van_line)) == [:struck(10)]
    expect along_the_line(look("mod", wide_view))
      == [0, 0, 0, 12, 12, 12, 12, 12, 10, 12, 12, 12, 12, 0, 0, 0, 0, 0, 0, 0]
  })
}

test "strikes that overlap and run together count each mark once" {
  with_mural(_ => {
    strikes = [
      client.strike_area("van", mural),
      client.strike_area("van", Rectangle { ..mural, x: 35 }),
      client.strike_everything("van"),
    ]
    for i in 0..3 { connect_as("mod-{i}", moderator_token) }
    replies = simulate(only: [], () => tasks.map_index(3, i => send("mod-{i}", strikes[i])))
    expect replies is [[:struck(a)], [:struck(b)], [:struck(c)]] and a + b + c == 21
    expect look("mod", wide_view).color_at(33, 5) == 10
  })
}

test "a strike of an area finishes unasked after a crash" {
  set_time_limit(120s)
  with_mural(_ => {
    for y in 100..200 {
      expect send("van", client.line(9, 100, y, 199, y)) is [:drawn(..)]
    }

    var before = onlooker("before", wide_view)
    set_disk_fault(:slow(1s))
    area = Rectangle { x: 125, y: 110, width: 50, height: 80 }
    expect send("mod", client.strike_area("van", area)) == []
    expect becomes_true(
      1m,
      () => before.apply(receive("before")) == [] and before.count(9) < 10_000,
    )
    expect before.count(9) > 8000
    crash_and_restart()

    wait(10s)
    expect send("mod", client.survey(Rectangle { x: 100, y: 100, width: 100, height: 100 }))
      is [:surveyed(0, [("van", 6000, 6000, _, _)])]
    after = onlooker("after", wide_view)
    expect after.count(9) == 6000
    for x in 125..175 {
      for y in 110..190 { expect after.color_at(x, y) == 0 }
    }
  })
}

test "an area can be struck on a full disk, past strokes that are outside it" {
  with_mural(_ => {
    expect send("van", client.line(9, 0, 9, 1023, 9) + client.line(9, 0, 10, 1023, 10))
      is [:drawn(..), :drawn(..)]
    fill_disk("van")
    expect send("mod", client.strike_area("van", mural)) == [:struck(11)]
  })
}

test "a strike's line in the log gives its area, if it has one" {
  with_mural(_ => {
    since = checkpoint()
    expect send("mod", client.strike("van", 0, 1)) == [:struck(0)]
    expect send("mod", client.strike_area("van", mural, Span { until: 1 })) == [:struck(0)]
    line = `"mod" struck van from 1970-01-01T00:00:00.000Z until 1970-01-01T00:00:00.001Z`
    expect since.log_lines() == ["{line}", "{line} in the area of 10 by 1 at (30,5)"]
  })
}

// ## Refusals

// Returns each kind of request about an area.
fn requests(name: Str, area: Rectangle, span: Span = Span {}) -> List<List<u8>> {
  [
    client.survey(area, span, after: name),
    client.preview(name, area, span),
    client.strike_area(name, area, span),
  ]
}

fn expect_refused(connection: Str, asked: [List<u8>], reason: Str) {
  for request in asked { expect send(connection, request) == [:refused(reason)] }
}

test "only a moderator may ask about an area, and nobody else learns who's enrolled" {
  with_mural(_ => {
    _ = onlooker("onlooker", wide_view)
    for caller in ["ann", "onlooker"] {
      expect_refused(caller, requests("van", mural) + requests("zed", mural), "forbidden")
    }
  })
}

test "a request needs a real area, span and name" {
  with_mural(_ => {
    _ = look("mod", wide_view)  // Any change would arrive with a refusal.
    for area in [
      Rectangle { ..mural, width: 0 },
      Rectangle { ..mural, height: 0 },
      Rectangle { ..mural, width: 2049 },
      Rectangle { ..mural, height: 2049 },
      Rectangle { x: 65_535, y: 0, width: 2, height: 1 },
      Rectangle { x: 0, y: 65_535, width: 1, height: 2 },
    ] {
      expect_refused("mod", requests("van", area), "out_of_range")
    }

    for span in [Span { from: 2, until: 1 }, Span { until: u64.max_value() }] {
      expect_refused("mod", requests("van", mural, span), "out_of_range")
    }

    expect_refused("mod", requests("Ann", mural), "out_of_range")
    for (name, reason) in [("", "out_of_range"), ("zed", "no_such_painter")] {
      expect_refused("mod", [client.preview(name, mural), client.strike_area(name, mural)], reason)
    }
  })
}
