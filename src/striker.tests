// Tests how long a moderator waits for a strike, with the real main on a simulated network, disk
// and clock.
import server/scenarios { DiskFault, set_disk_fault, start, wait }
import /test/support/client { Rectangle }
import ./scenes {
  enroll, join, moderator_token, receive, send, signed_in, vandalize_rows, with_server,
}

with scenarios

const rows = Rectangle { x: 0, y: 0, width: 1024, height: 12 }

// ## When saving fails

fn are_rows_clear() -> Bool { send("mod", client.survey(rows)) == [:surveyed(0, [])] }

test "a strike that can't be saved for ten seconds gets held_up, and finishes unasked" {
  set_time_limit(120s)
  with_server(paint: 100_000, () => {
    vandalize_rows(rows.height)
    set_disk_fault(:error_after(3))
    expect send("mod", client.strike_everything("vandal") + client.inspect(0, 11)) == []
    wait(5s)
    expect receive("mod") == []  // Each of these silences took two seconds.
    wait(4s)
    expect receive("mod") is [:refused("held_up"), :marks([_])]

    set_disk_fault(:ok)
    wait(5s)
    expect receive("mod") == [] and are_rows_clear()
  })
}

test "a strike that's only slow gets STRUCK" {
  set_time_limit(120s)
  with_server(paint: 100_000, () => {
    vandalize_rows(rows.height)
    set_disk_fault(:slow(each(2s, 12s)))
    expect send("mod", client.strike_everything("vandal")) == []
    wait(5m)
    expect receive("mod") == [:struck(12_288)]
  })
}

// The strike gets a little further before each outage, and the disk is very slow after the last.
test "whatever the outages, a strike gets one reply, which is held_up just if one was long" {
  set_time_limit(120s)
  request = each(client.strike_everything("vandal"), client.strike_area("vandal", rows))
  fault: DiskFault = each(:error, :full)
  outages = each([8s, 8s], [3s, 13s], [13s, 13s])
  with_server(paint: 100_000, () => {
    vandalize_rows(rows.height)
    set_disk_fault(:slow(1s))
    var replies = send("mod", request), was_long = false
    for outage in outages {
      set_disk_fault(:slow(1s))
      wait(4s)
      set_disk_fault(fault)
      wait(outage - 2s)
      replies.append(receive("mod"))  // This waits for up to two seconds.
      if outage > 10s { was_long = true }
      expect replies == if was_long { [:refused("held_up")] } else { [] }
    }

    set_disk_fault(:slow(12s))
    wait(4m)
    expect receive("mod") == if was_long { [] } else { [:struck(12_288)] }
    expect are_rows_clear()
  })
}

// ## When the canvas is busy

fn time_of(work: fn()) -> Duration {
  started_at = Clock.monotonic()
  work()
  Clock.monotonic() - started_at
}

test "twenty small strikes take under three seconds while long lines are drawn" {
  set_time_limit(120s)
  with_server(paint: 100_000, () => {
    for i in 0..20 {
      var painter = signed_in(enroll("p{i}"))
      painter.draw([client.line(5, 0, i, 9, i)], 10)
    }

    var moderator = signed_in(moderator_token), busy = signed_in(enroll("busy"))
    var next_line_at = Clock.monotonic()
    time = time_of(() => {
      for i in 0..20 {
        if Clock.monotonic() >= next_line_at {
          next_line_at = Clock.monotonic() + 500ms
          busy.draw([client.line(3, 0, 100, 599, 100)], 600)
        }

        expect moderator.ask(client.strike_everything("p{i}")) == :struck(10)
      }
    })

    expect time < 3s
  })
}

type Event = nothing | restart | dot | long_line | long_line_undone | large_strike | failed_save

test "whatever has just happened, a small strike is answered at once" {
  set_time_limit(120s)
  (event, pause) = (each(Event.all), each(0s, 300ms))
  with_server(paint: 100_000, () => {
    join(["bob"])
    expect send("bob", client.line(5, 0, 0, 9, 0)) is [:drawn(..)]
    var ann = signed_in(enroll("ann"))
    long_line = client.line(3, 0, 9, 4095, 9)
    match event {
      :nothing => {}
      :restart => start([])
      :dot => ann.draw([client.dot(3, 0, 9)], 1)
      :long_line => ann.draw([long_line], 4096)
      :long_line_undone => {
        ann.draw([long_line], 4096)
        wait(2s)
        expect ann.ask(client.undo()) == :ok
      }
      :large_strike => {
        ann.draw([long_line], 4096)
        expect send("mod", client.strike_everything("ann")) == [:struck(4096)]
      }
      :failed_save => {
        set_disk_fault(:error)
        expect ann.ask(long_line) == :refused("unconfirmed")
        set_disk_fault(:ok)
        wait(1s)
      }
    }

    wait(pause)
    var moderator = signed_in(moderator_token)
    expect time_of(() => {
      expect moderator.ask(client.strike_everything("bob")) == :struck(10)
    }) < 150ms
  })
}
