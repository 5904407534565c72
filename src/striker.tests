// Tests how long a moderator waits for a strike, with the real main on a simulated network, disk
// and clock.
import server/scenarios { set_disk_fault, wait }
import /test/support/client { Rectangle }
import ./main
import ./scenes { connect_as, join, moderator_token, receive, send }

with scenarios

const rows = Rectangle { x: 0, y: 0, width: 1024, height: 12 }

// Starts the server, and signs in "mod" and "bob".
fn with_server(scenario: fn()) {
  scenarios.run(
    () => {
      main.run(max_connections: none) catch _ { return 1 }
      0
    },
    settings: [
      "--listen",
      "127.0.0.1:8090",
      "--paint",
      "100000",
      "MODERATORS=mod:{moderator_token}",
    ],
    () => {
      connect_as("mod", moderator_token)
      join(["bob"])
      scenario()
    },
  )
}

// ## When saving fails

// Each row takes a strike one batch.
fn paint_rows() {
  for y in 0..rows.height {
    expect send("bob", client.line(3, 0, y, 1023, y)) is [:drawn(1024, _)]
  }
}

fn are_rows_clear() -> Bool { send("mod", client.survey(rows)) == [:surveyed(0, [])] }

test "a strike that can't be saved for ten seconds gets held_up, and finishes unasked" {
  set_time_limit(120s)
  with_server(() => {
    paint_rows()
    set_disk_fault(:error_after(3))
    expect send("mod", client.strike_everything("bob") + client.inspect(0, 11)) == []
    wait(5s)
    expect receive("mod") == []  // Each of these silences took two seconds.
    wait(4s)
    expect receive("mod") is [:refused("held_up"), :marks([_])]

    set_disk_fault(:ok)
    wait(5s)
    expect receive("mod") == [] and are_rows_clear()
  })
}

test "a strike that's only slow gets STRUCK" {
  set_time_limit(120s)
  with_server(() => {
    paint_rows()
    set_disk_fault(:slow(each(2s, 12s)))
    expect send("mod", client.strike_everything("bob")) == []
    wait(5m)
    expect receive("mod") == [:struck(12_288)]
  })
}
