// Tests WATCH, and the updates that viewers are sent.
import tasks
import server/scenarios { checkpoint, send_sigterm, start, wait }
import /test/support/client { Rectangle, Screen, TileVersion }
import ./helpers {
  connect, connect_as, corner, enroll, join, look, onlooker, receive, send, send_last, strip,
  with_server,
}

with scenarios

const far_away = Rectangle { x: 65_000, y: 65_000, width: 536, height: 536 }

test "a viewer is sent the changes in the tiles that they watch, however long they wait" {
  with_server(() => {
    token = enroll("ann")
    connect("viewer")
    expect send("viewer", client.watch(corner)) == [:ok]
    wait(20m)

    connect_as("ann", token)
    _ = send("ann", client.dot(5, 64, 0) + client.dot(5, 0, 64) + client.dot(5, 34, 1))
    expect receive("viewer") is [:pixels(TileVersion { column: 1, row: 0, .. }, 0, [(34, 5)])]
  })
}

test "panning back sends just what changed meanwhile" {
  with_server(() => {
    join(["ann"])
    connect("viewer")
    var screen = Screen()
    _ = send("ann", client.dot(1, 0, 0) + client.dot(2, 40, 40))
    expect screen.apply(send("viewer", client.watch(corner))) == [:ok]
    expect send("viewer", client.watch(far_away, screen.held())) == [:ok]

    _ = send("ann", client.dot(3, 1, 0))
    expect receive("viewer") == []
    messages = send("viewer", client.watch(corner, screen.held()))
    expect messages is [:pixels(_, _, [(1, 3)]), :ok]
    _ = screen.apply(messages)
    expect [screen.color_at(0, 0), screen.color_at(40, 40), screen.color_at(1, 0)] == [1, 2, 3]
  })
}

test "panning back sends a pixel that changed and changed back, but only once" {
  with_server(paint: 1000, () => {
    join(["ann", "bob"])
    expect send("ann", client.dot(12, 1, 0)) is [:drawn(..)]
    first_tile = Rectangle { x: 0, y: 0, width: 32, height: 32 }
    var screen = onlooker("viewer", first_tile)
    expect send("viewer", client.watch(Rectangle { ..first_tile, x: 1000 })) == [:ok]

    expect send("bob", client.dot(3, 1, 0) + client.undo()) is [:drawn(..), :ok]
    messages = send("viewer", client.watch(first_tile, screen.held()))
    expect messages is [:pixels(_, _, [(1, 12)]), :ok]
    _ = screen.apply(messages)
    expect send("viewer", client.watch(first_tile, screen.held())) == [:ok]
  })
}

test "a viewer who drops a tile while its update is on the way gets all of it on panning back" {
  with_server(() => {
    join(["ann"])
    connect("viewer")
    _ = send("ann", client.dot(1, 0, 0))
    var screen = look("viewer", corner)

    // The viewer hasn't read this dot's update when they pan away.
    _ = send("ann", client.dot(2, 1, 0))
    screen.drop_tiles_outside(far_away)
    messages = send("viewer", client.watch(far_away))
    expect messages is [:pixels(_, _, [(1, 2)]), :ok]
    _ = screen.apply(messages)

    expect screen.apply(send("viewer", client.watch(corner, screen.held()))) == [:ok]
    expect [screen.color_at(0, 0), screen.color_at(1, 0)] == [1, 2]
  })
}

test "a viewer who pans while others paint and strike ends up with the picture" {
  with_server(() => {
    join(["ann", "vandal"])
    connect("viewer")
    _ = send("ann", client.line(1, 30, 0, 33, 0))
    _ = send("vandal", client.line(9, 29, 0, 32, 0))
    var screen = look("viewer", corner)

    there_and_back = client.watch(far_away) + client.watch(corner, screen.held())
    (messages, _, _) = simulate(
      only: [],
      () => tasks.all(
        () => send("viewer", there_and_back),
        () => send("ann", client.dot(2, 32, 0) + client.dot(3, 34, 0)),
        () => send("mod", client.strike_everything("vandal")),
      ),
    )
    expect screen.apply(messages + receive("viewer")) == [:ok, :ok]
    expect List.filled_by(6, i => screen.color_at(29 + i, 0)) == [0, 1, 1, 2, 1, 3]
  })
}

// Has others paint and strike in `strip`, while "viewer" reads nothing. Ann's lines in color 1 are
// more than its connection can hold. After those, color 9 comes and goes, and color 2 stays.
fn paint_past_a_stalled_viewer() {
  join(["ann", "vandal"])
  _ = onlooker("viewer", strip)
  for y in 0..14 {
    expect send("ann", client.line(1, 0, y, 2047, y)) is [:drawn(2048, _)]
  }

  var screen = look("mod", strip)
  expect send("vandal", client.line(9, 2000, 0, 2000, 19)) is [:drawn(20, _)]
  _ = screen.apply(receive("mod"))
  expect screen.count(9) == 20  // Other viewers aren't held up.
  expect send("ann", client.dot(2, 2000, 5)) is [:drawn(1, _)]
  expect screen.apply(send("mod", client.strike_everything("vandal"))) == [:struck(20)]
}

fn shows_what_was_left(screen: Screen) -> Bool {
  (screen.count(1), screen.count(9), screen.color_at(2000, 5)) == (14 * 2048 - 1, 0, 2)
}

test "a viewer who stops reading holds nobody up, and then skips ahead" {
  set_time_limit(120s)
  with_server(paint: 30_000, () => {
    paint_past_a_stalled_viewer()
    var screen = Screen()
    for message in receive("viewer") {
      expect screen.apply([message]) == [] and screen.color_at(2000, 0) != 9
    }

    expect shows_what_was_left(screen)
  })
}

test "a viewer who stops reading for good is dropped, and their tiles serve a new connection" {
  set_time_limit(120s)
  with_server(paint: 30_000, () => {
    paint_past_a_stalled_viewer()
    wait(2m)
    var screen = Screen()
    expect screen.apply(send_last("viewer", [])) == [] and not shows_what_was_left(screen)

    connect("viewer again")
    expect screen.apply(send("viewer again", client.watch(strip, screen.held()))) == [:ok]
    expect shows_what_was_left(screen)
  })
}

test "a held tile that this canvas never had is replaced" {
  with_server(() => {
    request = client.watch(corner, [TileVersion { column: 1, row: 1, version: 7 }])
    expect send("mod", request) is [:tile(TileVersion { version: 0, .. }, colors), :ok]
      and colors.all(color => color == 0)
  })
}

test "a held tile has to be on the canvas, and a refused pan leaves the view as it was" {
  with_server(() => {
    join(["ann"])
    _ = look("mod", corner)
    for held in [
      TileVersion { column: 2048, row: 0, version: 0 },
      TileVersion { column: 0, row: 2048, version: 0 },
      TileVersion { column: 0, row: 0, version: u64.max_value() },
    ] {
      expect send("mod", client.watch(far_away, [held])) == [:refused("out_of_range")]
    }

    _ = send("ann", client.dot(1, 0, 0))
    expect receive("mod") is [:pixels(_, _, [(0, 1)])]
  })
}

test "a rectangle has to be on the canvas, and not empty or too large" {
  with_server(() => {
    for area in [
      Rectangle { ..corner, width: 0 },
      Rectangle { ..corner, height: 2049 },
      Rectangle { ..far_away, width: 537 },
      Rectangle { ..far_away, height: 537 },
    ] {
      expect send("mod", client.watch(area)) == [:refused("out_of_range")]
    }
  })
}

test "a shutdown doesn't wait for a viewer, and the next start has a new epoch" {
  with_server(() => {
    [hello, :ok] =
      send("viewer", concat([client.greeting, client.watch(corner)])) else panic("no view")
    since = checkpoint()
    send_sigterm()
    expect since.exit_codes() == [0]
    expect checkpoint().at - since.at < 1000

    start([])
    expect send("viewer again", client.greeting) is [next_hello] and next_hello != hello
  })
}
