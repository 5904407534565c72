// Tests DOT, LINE and FILL, and the marks that INSPECT then lists.
import server/scenarios { set_disk_fault, wait }
import /test/support/client
import ./helpers {
  connect, connect_as, corner, enroll, fence, join, look, marks_at, receive, send, with_server,
}

with scenarios

// ## Dots and marks

test "a pixel keeps each mark, even one in the color that it already had" {
  with_server(() => {
    join(["ann", "bob"])
    expect send("ann", client.dot(15, 65_535, 65_535)) is [:drawn(1, 99)]
    expect send("bob", client.dot(15, 65_535, 65_535)) is [:drawn(1, 99)]
    expect send("bob", client.dot(16, 65_535, 65_535)) == [:refused("out_of_range")]
    expect marks_at(65_535, 65_535) == [("bob", 15), ("ann", 15)]
  })
}

test "INSPECT gives a pixel's latest hundred marks, and an earlier one after an UNDO" {
  with_server(paint: 1000, () => {
    join(["ann", "bob"])
    expect send("bob", client.dot(9, 5, 5)) is [:drawn(..)]
    colors = List.filled_by(100, i => u8(i % 16))
    _ = send("ann", colors.flat_map(color => client.dot(color, 5, 5)))
    anns_marks: List<(Text, u8)> = colors.reversed().map(color => ("ann", color))
    expect marks_at(5, 5) == anns_marks

    expect send("ann", client.undo()) == [:ok]
    expect marks_at(5, 5) == anns_marks[1..] + [("bob", 9)]
  })
}

test "only a painter can draw, and only a moderator can see who did" {
  with_server(() => {
    connect("visitor")
    join(["ann"])
    for name in ["visitor", "mod"] {
      expect send(name, client.dot(1, 0, 0)) == [:refused("forbidden")]
    }

    for name in ["visitor", "ann"] {
      expect send(name, client.inspect(0, 0)) == [:refused("forbidden")]
    }
  })
}

test "a stroke that can't be saved is neither shown nor charged" {
  with_server(() => {
    join(["ann"])
    _ = look("mod", corner)
    set_disk_fault(:full)
    expect send("ann", client.dot(1, 0, 0)) == [:refused("try_later")]
    expect receive("mod") == []

    set_disk_fault(:ok)
    wait(1m)
    expect send("ann", client.dot(2, 1, 0)) is [:drawn(1, 99)]
    expect receive("mod") is [:pixels(_, _, [(1, 2)])]
  })
}

// ## Lines and fills

// Returns the colors of the canvas's top left 4 by 4 pixels.
fn corner_rows() -> List<Text> {
  screen = look("mod", corner)
  List.filled_by(4, y => List.filled_by(4, x => "{screen.color_at(x, y)}").join(""))
}

test "a fill is applied whole, and costs a unit for each pixel" {
  with_server(() => {
    join(["ann"])
    expect send("ann", fence(3) + client.fill(5, 0, 0, 6)) is [:drawn(4, 96), :drawn(6, 90)]
    expect corner_rows() == ["5553", "5530", "5300", "3000"]
  })
}

test "a fill stays as it is when the line that bounded it is struck" {
  with_server(paint: 1000, () => {
    join(["ann", "bob"])
    expect send("bob", fence(3)) is [:drawn(..)]
    expect send("ann", client.fill(5, 0, 0, 6)) == [:drawn(6, 994)]
    expect send("mod", client.strike_everything("bob")) == [:struck(4)]
    expect corner_rows() == ["5550", "5500", "5000", "0000"]
    expect send("ann", client.fill(6, 0, 0, 6)) == [:drawn(6, 988)]
    expect send("ann", client.fill(6, 3, 0, 4096)) == [:refused("too_large")]
  })
}

test "a line or a fill that's refused paints nothing and costs nothing" {
  with_server(() => {
    join(["ann"])
    expect send("ann", fence(13)) is [:drawn(14, 86)]  // It encloses 91 pixels.
    _ = look("mod", corner)
    for (request, reason) in [
      (client.fill(5, 0, 0, 91), "no_paint"),
      (client.fill(5, 0, 0, 90), "too_large"),
      (client.fill(5, 0, 0, 0), "out_of_range"),
      (client.fill(5, 0, 0, 4097), "out_of_range"),
      (client.line(5, 0, 0, 86, 0), "no_paint"),
      (client.line(5, 0, 0, 65_535, 65_535), "too_large"),
    ] {
      expect send("ann", request + client.check_paint()) == [:refused(reason), :paint(86)]
    }

    expect receive("mod") == []
    expect marks_at(0, 0) == []
  })
}

// This runs many times, with a crash, a power loss or a bad disk at each write and sync in turn.
test "whatever fails, a fill is painted and paid for whole or not at all, and a confirmed one is kept" {
  with_server(() => {
    token = enroll("ann")
    connect_as("ann", token)
    expect send("ann", fence(3)) is [:drawn(4, 96)]
    replies = simulate(() => send("ann", client.fill(5, 0, 0, 6)))

    connect_as("ann again", token)
    outcome = (look("ann again", corner).count(5), send("ann again", client.check_paint()))
    expect outcome is (6, [:paint(90)])
      or (outcome is (0, [:paint(96)]) and replies is not [:drawn(..)])
  })
}
