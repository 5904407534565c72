// Tests UNDO.
import tasks
import server/scenarios { close, kill, power_loss, set_disk_fault, start, wait }
import /test/support/client { Message, Rectangle, Screen }
import ./helpers {
  connect_as, corner, enroll, look, marks_at, moderator_token, onlooker, receive, replace_token,
  send, send_and_await, send_last, set_free_bytes, Tokens, with_server,
}

with scenarios

const nothing_to_undo: Message = :refused("nothing_to_undo")

// The colors from (28,5) to (44,5).
const both_lines: List<u8> = [12, 12, 12, 12, 12, 12, 12, 3, 3, 3, 3, 3, 3, 3, 3, 3, 3]
const only_anns_line: List<u8> = [12, 12, 12, 12, 12, 12, 12, 12, 12, 12, 0, 0, 0, 0, 0, 0, 0]

// Starts the server, and signs in "mod", "ann" and "bob". Ann draws a line, and Bob draws another
// over its last three pixels.
fn with_two_lines(scenario: fn(Tokens)) {
  with_server(refill: 24h, () => {
    tokens = Tokens { ann: enroll("ann"), bob: enroll("bob") }
    connect_as("ann", tokens.ann)
    connect_as("bob", tokens.bob)
    expect send("ann", client.line(12, 28, 5, 37, 5)) == [:drawn(10, 90)]
    expect send("bob", client.line(3, 35, 5, 44, 5)) == [:drawn(10, 90)]
    scenario(tokens)
  })
}

// Returns what a new onlooker sees.
fn picture() -> Screen {
  screen = onlooker("passer-by")
  close("passer-by")
  screen
}

fn lines_on(screen: Screen) -> List<u8> { List.filled_by(17, i => screen.color_at(28 + i, 5)) }

// ## What's taken back

test "an undone line is gone for viewers and moderators, even after a crash" {
  with_two_lines(_ => {
    var steady = onlooker("steady"), roaming = onlooker("roaming")
    expect send("roaming", client.watch(Rectangle { ..corner, x: 9000 })) == [:ok]
    expect send("bob", client.undo()) == [:ok]

    expect steady.apply(receive("steady")) == []
    expect roaming.apply(send("roaming", client.watch(corner, roaming.held()))) == [:ok]
    expect lines_on(steady) == only_anns_line and lines_on(roaming) == only_anns_line
    expect marks_at(36, 5) == [("ann", 12)]
    expect send("mod", client.survey(Rectangle { x: 20, y: 5, width: 32, height: 1 }))
      is [:surveyed(0, [("ann", 10, 10, _, _)])]
    expect send("mod", client.preview("bob", corner)) is [:previewed(0, _)]
    expect send("bob", client.check_paint()) == [:paint(90)]

    kill()
    start([])
    expect lines_on(picture()) == only_anns_line
  })
}

test "UNDO goes back one step only" {
  with_two_lines(_ => {
    expect send("bob", client.dot(5, 50, 5) + client.dot(6, 50, 5) + client.undo())
      is [:drawn(..), :drawn(..), :ok]
    expect picture().color_at(50, 5) == 5
    expect send("bob", client.undo()) == [nothing_to_undo]
    expect picture().color_at(50, 5) == 5 and lines_on(picture()) == both_lines

    expect send("bob", client.dot(7, 50, 5) + client.undo()) is [:drawn(..), :ok]
    expect picture().color_at(50, 5) == 5
    expect send("bob", client.check_paint()) == [:paint(87)]
  })
}

test "a fill can be undone after a stroke that was refused" {
  with_two_lines(_ => {
    expect send("bob", client.fill(9, 28, 5, 100)) == [:drawn(7, 83)]
    expect send("bob", client.line(9, 0, 9, 99, 9)) == [:refused("no_paint")]
    expect send("bob", client.undo() + client.check_paint()) == [:ok, :paint(83)]
    expect lines_on(picture()) == both_lines
  })
}

test "UNDO takes back what a strike has left" {
  with_two_lines(_ => {
    area = Rectangle { x: 42, y: 5, width: 3, height: 1 }
    expect send("mod", client.strike_area("bob", area)) == [:struck(3)]
    expect send("bob", client.undo()) == [:ok]
    expect lines_on(picture()) == only_anns_line
    expect send("mod", client.strike_everything("bob")) == [:struck(0)]
  })
}

test "undoing a stroke that was all struck changes nothing" {
  with_two_lines(_ => {
    expect send("mod", client.strike_everything("bob")) == [:struck(10)]
    expect lines_on(onlooker("onlooker")) == only_anns_line
    expect send("bob", client.undo() + client.undo()) == [:ok, nothing_to_undo]
    expect receive("onlooker") == []
  })
}

test "UNDO leaves what was painted over the stroke, which never shows again" {
  with_two_lines(_ => {
    expect send("ann", client.undo()) == [:ok]
    expect lines_on(picture()) == [0, 0, 0, 0, 0, 0, 0, 3, 3, 3, 3, 3, 3, 3, 3, 3, 3]
    expect send("bob", client.undo()) == [:ok]
    expect lines_on(picture()).all(color => color == 0)
  })
}

test "UNDO doesn't bring back a color that was struck from beneath" {
  with_two_lines(_ => {
    expect send("mod", client.strike_everything("ann")) == [:struck(10)]
    expect send("bob", client.undo()) == [:ok]
    expect lines_on(picture()).all(color => color == 0)
  })
}

// ## Who may take it back

test "a stroke belongs to its connection, until that signs in with another token" {
  with_two_lines(tokens => {
    connect_as("second", tokens.bob)
    expect send("second", client.undo() + client.dot(5, 60, 5)) == [nothing_to_undo, :drawn(1, 89)]
    expect send("bob", client.sign_in(tokens.bob) + client.undo()) == [:ok, :ok]
    for token in [tokens.ann, tokens.bob] {
      expect send("second", client.sign_in(token) + client.undo()) == [:ok, nothing_to_undo]
    }

    expect lines_on(picture()) == only_anns_line and picture().color_at(60, 5) == 5
  })
}

test "a stroke is forgotten on signing in as a moderator, or with the painter's next token" {
  with_two_lines(tokens => {
    expect send("ann", client.sign_in(moderator_token) + client.sign_in(tokens.ann)) == [:ok, :ok]
    expect send("bob", client.sign_in(replace_token("bob"))) == [:ok]
    for name in ["ann", "bob"] { expect send(name, client.undo()) == [nothing_to_undo] }
    expect lines_on(picture()) == both_lines
  })
}

test "neither a refused sign-in nor a long wait makes a stroke forgotten" {
  with_two_lines(tokens => {
    for i in 0..7 { connect_as("ann-{i}", tokens.ann) }
    expect send("bob", client.sign_in(tokens.ann)) == [:refused("try_later")]
    var screen = look("bob", corner)
    wait(2h)
    expect screen.apply(send("bob", client.undo())) == [:ok]
    expect lines_on(screen) == only_anns_line
  })
}

test "UNDO needs a painter with a current token, and has no fields" {
  with_two_lines(_ => {
    _ = onlooker("onlooker")
    for name in ["onlooker", "mod"] { expect send(name, client.undo()) == [:refused("forbidden")] }
    expect send_last("ann", client.frame([0x07, 0])) == [:refused("malformed")]

    token = replace_token("bob")
    expect send_last("bob", client.undo()) == [:refused("bad_token")]
    connect_as("bob again", token)
    expect send("bob again", client.undo()) == [nothing_to_undo]
    expect lines_on(picture()) == both_lines
  })
}

// ## When the disk fails

test "on a full disk UNDO is refused as a stroke is, and works once there's room" {
  with_two_lines(tokens => {
    connect_as("second", tokens.bob)
    set_free_bytes(0)
    wait(1m)

    // Either a stroke or the UNDO is the first to find the disk full.
    if each(true, false) {
      expect send("ann", client.dot(1, 0, 0)) == [:refused("try_later")]
    }

    expect send("bob", client.undo()) == [:refused("try_later")]
    wait(10s)
    expect send("bob", client.undo()) == [:refused("try_later")]
    expect send("second", client.undo()) == [nothing_to_undo]
    expect lines_on(picture()) == both_lines

    set_free_bytes(1 << 40)
    wait(1m)  // for the store to notice
    expect send("bob", client.undo()) == [:ok]
    expect lines_on(picture()) == only_anns_line
  })
}

test "a stroke that can't be saved leaves the one before it to be undone" {
  with_two_lines(_ => {
    set_disk_fault(:full)
    expect send("bob", client.dot(1, 0, 0)) == [:refused("try_later")]
    set_disk_fault(:ok)
    wait(1m)
    expect send("bob", client.undo()) == [:ok]
    expect lines_on(picture()) == only_anns_line
  })
}

test "a stroke that's unconfirmed leaves nothing to undo" {
  with_two_lines(_ => {
    set_disk_fault(:error)
    expect send("bob", client.dot(3, 50, 5)) == [:refused("unconfirmed")]
    set_disk_fault(:ok)
    wait(1m)
    expect send("bob", client.undo()) == [nothing_to_undo]
    expect lines_on(picture()) == both_lines

    expect send("bob", client.dot(3, 60, 5) + client.undo()) is [:drawn(..), :ok]
    expect picture().color_at(60, 5) == 0 and lines_on(picture()) == both_lines
  })
}

// This runs many times, with a crash, a power loss or a bad disk at each write and sync in turn.
test "whatever fails, a line is taken back whole or not at all, and a confirmed UNDO is kept" {
  set_time_limit(120s)
  with_two_lines(tokens => {
    // Ann's line is in two tiles, and is partly covered.
    replies = simulate(() => send("ann", client.undo()))
    power_loss()
    start([])

    connect_as("mod again", moderator_token)
    outcome = (send("mod again", client.survey(corner)), picture().count(12))
    expect outcome is ([:surveyed(0, [("bob", 10, 10, _, _)])], 0)
      or (outcome is ([:surveyed(0, [("ann", 10, 7, _, _), ("bob", 10, 10, _, _)])], 7)
        and replies != [:ok])

    connect_as("ann again", tokens.ann)
    expect send("ann again", client.check_paint() + client.undo()) == [:paint(90), nothing_to_undo]
  })
}

test "an UNDO that's unconfirmed can be sent again" {
  with_two_lines(_ => {
    expect send("bob", client.dot(5, 50, 5)) is [:drawn(..)]
    set_disk_fault(:error_after(each(0, 1)))
    expect send("bob", client.undo()) == [:refused("unconfirmed")]
    set_disk_fault(:ok)
    wait(1m)
    expect send("bob", client.undo()) == [:ok]
    expect picture().color_at(50, 5) == 0 and lines_on(picture()) == both_lines
  })
}

// ## At the same time

test "two undos, a strike and a stroke at once leave just the new stroke" {
  set_time_limit(120s)
  with_two_lines(tokens => {
    connect_as("second", tokens.ann)
    var screen = onlooker("onlooker")
    (ann, bob, struck, drawn) = simulate(
      only: [],
      () => tasks.all(
        () => send_and_await("ann", client.undo(), count: 1),
        () => send_and_await("bob", client.undo(), count: 1),
        () => send_and_await("mod", client.strike_everything("bob"), count: 1),
        () => send_and_await("second", client.dot(7, 36, 5), count: 1),
      ),
    )
    expect ann == [:ok] and bob == [:ok] and drawn == [:drawn(1, 89)]
    expect struck is [:struck(0 | 10)]
    expect screen.apply(receive("onlooker")) == []
    expect lines_on(screen) == [0, 0, 0, 0, 0, 0, 0, 0, 7, 0, 0, 0, 0, 0, 0, 0, 0]
    expect marks_at(36, 5) == [("ann", 7)]
  })
}
