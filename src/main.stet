// canvas --listen HOST:PORT [--paint UNITS] [--refill INTERVAL]
//
// A server for one huge shared picture. The variable MODERATORS has the moderators' names and
// tokens, and DATA names the folder that the picture is saved in.
import cli
import net
import system
import tasks
import server/config
import server/listener
import server/saved_state
import server/saved_state_disk
import ./drawing
import ./history { History }
import ./paint { Allowance, Amount, Interval, Ration }
import ./painters { Painters }
import ./places { Places, Register }
import ./room { Room }
import ./seats { Hall, Seating }
import ./secrets  // so that its claims are proved
import ./session { Session, Setup }
import ./state { database }
import ./striker { FailingStrikes, Holdups }
import ./strikes
import ./talk

// Nothing gets round the checks of a caller's role, which are proved of `Session.respond`.
claim never uses drawing.draw except [Session.respond]
claim never uses drawing.undo except [Session.respond]
claim never uses strikes.begin except [Session.respond]
claim never uses Painters.enroll except [Session.respond]
claim never uses Painters.replace_token except [Session.respond]
claim never uses History.latest_marks except [Session.respond]
claim never uses History.marks_in_column except [Session.respond]

// Nothing else removes marks.
claim never uses History.remove_marks except [strikes.run_batch, drawing.undo]

const listener_settings = listener.Options {
  idle_timeout: 5m,
  request_read_timeout: 30s,
  shutdown_timeout: 4s,
  behind_proxy: true,  // Or a limit by address shuts out a moderator who shares the onlookers'.
  evict_when_full: :never,  // src/seats.stet decides who makes way.
  files_per_connection: 0,
}

data Options is cli.Cli {
  listen: net.Address,    // where clients connect
  paint: Amount = 4096,   // the most paint that a painter can hold, in pixels
  refill: Interval = 1s,  // how long one pixel's paint takes to come back
}

fn serve(address: net.Address, listening: listener.Options, setup: Setup) {
  // Paint always refills at the ration that the server was started with.
  claim before Allowance.after_spending(_, _, ration, _) { ration == setup.ration }

  has_listened = listener.serve(
    address.host,
    address.port,
    listening,
    port => Console.line("listening on {address.line_with_port(port)}"),
    connection => talk.handle_connection(edit connection, setup),
    talk.send_goodbye,
    background: striker.carry_out_strikes,
  )
  if not has_listened { tasks.quit(1) }
}

// With no `max_connections`, the server has room for as many as its memory and open files allow.
pub fn run(max_connections: Int?) {
  system.private_file_modes()  // so that this machine's other users can't read what it saves
  options = cli.read<Options>("canvas")
  setup = Setup {
    moderators: config.tokens_from_env("MODERATORS"),
    ration: Ration { capacity: options.paint, refill_interval: options.refill },
    epoch: u64(Random.below(Int.max_value())),
  }

  room = Room.measure(listener.Options { ..listener_settings, max_connections })
  listening = listener.Options { ..listener_settings, max_connections: room.slots }
  with saved_state.Store = saved_state_disk.open(database),
      Places = Register(room.seats),
      Seating = Hall(room.seats),
      Holdups = FailingStrikes() {
    database.upkeep().run(() => serve(options.listen, listening, setup))
  }
}

// The exit code is 2 for a bad setting, 3 if the data is in use, 4 if it's damaged, and 1 for any
// other failure.
pub fn main() { run(max_connections: none) }
