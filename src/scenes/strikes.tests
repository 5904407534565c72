// Tests STRIKE: what it removes, that it always finishes, and how long its moderator waits.
import tasks
import server/scenarios {
  becomes_true, close, DiskFault, move_clock, send_sigterm, set_disk_fault, start, wait,
}
import /test/support/client { Rectangle }
import ./helpers {
  connect, connect_as, corner, enroll, fill_disk, join, look, marks_at, moderator_token, onlooker,
  receive, replace_token, send, send_last, signed_in, strip, with_server,
}

with scenarios

// ## What's struck

test "a moderator finds a vandal, and viewers see what was beneath" {
  with_server(() => {
    join(["ann", "vandal"])
    _ = send("vandal", client.dot(7, 0, 0))
    _ = send("ann", client.dot(1, 1, 0))
    _ = send("vandal", client.line(9, 0, 0, 3, 0))
    _ = send("ann", client.dot(2, 2, 0))
    var screen = look("ann", corner)

    [:marks([mark])] = send("mod", client.inspect(3, 0)) else panic("there's one mark")
    expect send("mod", client.strike(mark.painter, mark.time, mark.time)) == [:struck(4)]
    expect screen.apply(receive("ann")) == []
    expect List.filled_by(4, x => screen.color_at(x, 0)) == [7, 1, 2, 0]
    expect marks_at(2, 0) == [("ann", 2)]
    expect send("vandal", client.check_paint()) == [:paint(95)]
  })
}

test "a strike needs a moderator, a painter who exists and a real span" {
  with_server(() => {
    connect("visitor")
    join(["ann"])
    _ = send("ann", client.dot(1, 0, 0))
    for (connection, request, reason) in [
      ("visitor", client.strike_everything("ann"), "forbidden"),
      ("ann", client.strike_everything("ann"), "forbidden"),
      ("mod", client.strike_everything("anne"), "no_such_painter"),
      ("mod", client.strike("ann", 2, 1), "out_of_range"),
      ("mod", client.strike("ann", 0, u64.max_value()), "out_of_range"),
    ] {
      expect send(connection, request) == [:refused(reason)]
    }

    expect marks_at(0, 0) == [("ann", 1)]
  })
}

test "two strikes and a painter at once remove each mark once, and keep the painter's" {
  with_server(() => {
    connect_as("other mod", moderator_token)
    join(["ann", "vandal"])
    _ = send("vandal", client.line(9, 0, 0, 39, 0))
    var screen = look("vandal", corner)

    (first, second, _) = simulate(
      only: [],
      () => tasks.all(
        () => send("mod", client.strike_everything("vandal")),
        () => send("other mod", client.strike_everything("vandal")),
        () => send("ann", client.line(1, 30, 0, 34, 0)),
      ),
    )
    expect (first, second) is ([:struck(some_marks)], [:struck(the_rest)])
      and some_marks + the_rest == 40
    _ = screen.apply(receive("vandal"))
    expect (screen.count(9), screen.count(1)) == (0, 5)
  })
}

// ## That it finishes

test "whatever fails, a strike that has begun is finished" {
  set_time_limit(120s)
  with_server(paint: none, refill: none, () => {
    join(["vandal"])

    // The line fills a batch, so the dot is left for a second one.
    _ = send("vandal", client.line(9, 0, 0, 1023, 0) + client.dot(9, 0, 1))
    replies = simulate(() => send("mod", client.strike_everything("vandal")))
    wait(2m)

    left = onlooker("viewer").count(9)
    expect left == 0 or (left == 65 and replies is not [:struck(_)])
  })
}

// Has a new painter, "vandal", draw that many rows in color 9. Each takes a strike one batch.
fn vandalize_rows(count: Size) {
  join(["vandal"])
  for y in 0..count {
    expect send("vandal", client.line(9, 0, y, 1023, y)) is [:drawn(1024, _)]
  }
}

// Leaves a strike under way, with each batch waiting for the disk.
fn begin_slow_strike() {
  set_disk_fault(:slow(1s))
  expect send("mod", client.strike_everything("vandal")) == []
}

test "a strike goes on after its moderator leaves or the server is shut down" {
  set_time_limit(120s)
  with_server(paint: 4096, () => {
    vandalize_rows(3)
    begin_slow_strike()
    if each(true, false) {
      close("mod")
      set_disk_fault(:ok)
    } else {
      send_sigterm()
      expect send_last("mod", []) == []
      set_disk_fault(:ok)
      start([])
    }

    wait(1m)
    expect onlooker("viewer", strip).count(9) == 0
  })
}

test "a small strike doesn't wait for the end of a large one" {
  set_time_limit(120s)
  with_server(paint: 8192, () => {
    join(["ann"])
    connect_as("other mod", moderator_token)
    _ = send("ann", client.dot(1, 0, 9))
    vandalize_rows(8)
    begin_slow_strike()

    expect send("other mod", client.strike_everything("ann")) == []
    expect becomes_true(1m, () => receive("other mod") == [:struck(1)])
    expect look("other mod", strip).count(9) > 0
    set_disk_fault(:ok)
  })
}

// The store's time stands still through a step back of under a minute, and follows a larger one.
test "a strike never waits for the clock, however it's set before or during the strike" {
  set_time_limit(120s)
  step = each(-50s, -1h, 1h)
  (earlier, meanwhile) = each((step, 0s), (0s, step), (-step, step))
  with_server(paint: 4096, () => {
    vandalize_rows(3)
    move_clock(earlier)
    begin_slow_strike()
    move_clock(meanwhile)
    set_disk_fault(:ok)
    wait(5s)
    expect look("vandal", strip).count(9) == 0
    expect receive("mod") == [:struck(3072)]
  })
}

test "a vandal can be locked out and struck on a full disk" {
  with_server(paint: 4096, () => {
    join(["vandal"])
    _ = send("vandal", client.line(9, 0, 0, 39, 0))
    fill_disk("vandal")
    _ = replace_token("vandal")
    _ = enroll("newcomer")
    expect send("mod", client.strike_everything("vandal")) == [:struck(40)]
    expect send("mod", client.strike_everything("vandal")) == [:struck(0)]
    expect look("mod", corner).count(9) == 0
  })
}

// ## When saving fails

const rows = Rectangle { x: 0, y: 0, width: 1024, height: 12 }

fn are_rows_clear() -> Bool { send("mod", client.survey(rows)) == [:surveyed(0, [])] }

test "a strike that can't be saved for ten seconds gets held_up, and finishes unasked" {
  set_time_limit(120s)
  with_server(paint: 100_000, () => {
    vandalize_rows(rows.height)
    set_disk_fault(:error_after(3))
    expect send("mod", client.strike_everything("vandal") + client.inspect(0, 11)) == []
    wait(5s)
    expect receive("mod") == []  // Each of these silences took two seconds.
    wait(4s)
    expect receive("mod") is [:refused("held_up"), :marks([_])]

    set_disk_fault(:ok)
    wait(5s)
    expect receive("mod") == [] and are_rows_clear()
  })
}

test "a strike that's only slow gets STRUCK" {
  set_time_limit(120s)
  with_server(paint: 100_000, () => {
    vandalize_rows(rows.height)
    set_disk_fault(:slow(each(2s, 12s)))
    expect send("mod", client.strike_everything("vandal")) == []
    wait(5m)
    expect receive("mod") == [:struck(12_288)]
  })
}

// The strike gets a little further before each outage, and the disk is very slow after the last.
test "whatever the outages, a strike gets one reply, which is held_up just if one was long" {
  set_time_limit(120s)
  request = each(client.strike_everything("vandal"), client.strike_area("vandal", rows))
  fault: DiskFault = each(:error, :full)
  outages = each([8s, 8s], [3s, 13s], [13s, 13s])
  with_server(paint: 100_000, () => {
    vandalize_rows(rows.height)
    set_disk_fault(:slow(1s))
    var replies = send("mod", request), was_long = false
    for outage in outages {
      set_disk_fault(:slow(1s))
      wait(4s)
      set_disk_fault(fault)
      wait(outage - 2s)
      replies.append(receive("mod"))  // This waits for up to two seconds.
      if outage > 10s { was_long = true }
      expect replies == if was_long { [:refused("held_up")] } else { [] }
    }

    set_disk_fault(:slow(12s))
    wait(4m)
    expect receive("mod") == if was_long { [] } else { [:struck(12_288)] }
    expect are_rows_clear()
  })
}

// ## When the canvas is busy

fn time_of(work: fn()) -> Duration {
  started_at = Clock.monotonic()
  work()
  Clock.monotonic() - started_at
}

test "twenty small strikes take under three seconds while long lines are drawn" {
  set_time_limit(120s)
  with_server(paint: 100_000, () => {
    for i in 0..20 {
      var painter = signed_in(enroll("p{i}"))
      painter.draw([client.line(5, 0, i, 9, i)], 10)
    }

    var moderator = signed_in(moderator_token), busy = signed_in(enroll("busy"))
    var next_line_at = Clock.monotonic()
    time = time_of(() => {
      for i in 0..20 {
        if Clock.monotonic() >= next_line_at {
          next_line_at = Clock.monotonic() + 500ms
          busy.draw([client.line(3, 0, 100, 599, 100)], 600)
        }

        expect moderator.ask(client.strike_everything("p{i}")) == :struck(10)
      }
    })

    expect time < 3s
  })
}

type Event = nothing | restart | dot | long_line | long_line_undone | large_strike | failed_save

test "whatever has just happened, a small strike is answered at once" {
  set_time_limit(120s)
  (event, pause) = (each(Event.all), each(0s, 300ms))
  with_server(paint: 100_000, () => {
    join(["bob"])
    expect send("bob", client.line(5, 0, 0, 9, 0)) is [:drawn(..)]
    var ann = signed_in(enroll("ann"))
    long_line = client.line(3, 0, 9, 4095, 9)
    match event {
      :nothing => {}
      :restart => start([])
      :dot => ann.draw([client.dot(3, 0, 9)], 1)
      :long_line => ann.draw([long_line], 4096)
      :long_line_undone => {
        ann.draw([long_line], 4096)
        wait(2s)
        expect ann.ask(client.undo()) == :ok
      }
      :large_strike => {
        ann.draw([long_line], 4096)
        expect send("mod", client.strike_everything("ann")) == [:struck(4096)]
      }
      :failed_save => {
        set_disk_fault(:error)
        expect ann.ask(long_line) == :refused("unconfirmed")
        set_disk_fault(:ok)
        wait(1s)
      }
    }

    wait(pause)
    var moderator = signed_in(moderator_token)
    expect time_of(() => {
      expect moderator.ask(client.strike_everything("bob")) == :struck(10)
    }) < 150ms
  })
}
