// Works out how many connections the server has room for. Three things limit them, each within the
// last:
//
// - A *slot* is the listener's. Every open connection holds one, even while it's being turned away.
// - A *seat* is held by each connection that has been let in (src/seats.stet). The server's *room*
//   is its number of seats. A *stranger*, who has yet to sign in or watch, may lose theirs.
// - A *place* is held, as well as a seat, by each onlooker and each painter's connection
//   (src/places.stet). It limits how much of the room the onlookers, or one token, may take.
//
// There are more slots than seats, so that a newcomer to a full server gets far enough to take a
// stranger's seat.
import server/listener

// A connection uses the most while a whole region's tiles are being sent. The listener gives only
// half of the memory limit to connections, so this comes to a seat for each MiB.
const memory_per_seat = 512 << 10

// The slots for connections that have no seat, since they're arriving or being closed.
const spare_slots = 64

pub data Room { seats: Size, slots: Int }

// Returns as much room as memory and open files allow, up to any `max_connections` in `settings`.
pub fn Room.measure(settings: listener.Options) -> Room {
  seated = listener.Options { ..settings, memory_per_connection: memory_per_seat }
  seats_that_fit = seated.effective_max_connections()

  // Spare slots take little memory, so they come on top of the seats unless open files are short.
  with_spares = listener.Options { ..settings, max_connections: seats_that_fit + spare_slots }
  slots = with_spares.effective_max_connections()

  // Then they come out of the seats, but take an eighth of the slots at most, so that a server with
  // very few files still has most of them for seats.
  least_spare = min(spare_slots, slots / 8)
  Room { seats: min(seats_that_fit, slots - least_spare), slots }
}
