// Shares out the server's room, which src/room.stet explains. Each connection has a seat. A
// stranger may lose theirs to a newcomer, until they settle it by signing in or watching.
// Nothing here is saved.
must only panic explicitly  // A panic in a shared value would end the server.

import sorted { SortedMap }
import tasks

const seat_lost = tasks.Notify.new()

pub shared port Seating = Hall { admit, settle, has, release }

// It's given back when it's dropped, even by a panic.
pub unique type Seat { id: Int } cleanup Seating.release(id)

// Returns none if the server is full of connections that are signed in or watching.
pub fn take_seat() -> Seat? { Seat { id: try Seating.admit() } }

// Keeps the seat for as long as its connection lasts. Returns false if it's already lost.
pub fn Seat.settle(self) -> Bool { Seating.settle(@id) }

pub fn Seat.is_lost(self) -> Bool { not Seating.has(@id) }

// It also returns if the task is canceled.
pub fn Seat.wait_until_lost(self) {
  _ = seat_lost.derive(@id).wait_until(forever, () => @is_lost())
}

// Ids are given in the order of arrival.
pub type Hall {
  room: Size,
  settled: Set<Int> = Set(),
  strangers: SortedMap<Int, ()> = SortedMap(),
  next_id: Int = 0,
}
  claim @strangers.is_valid()
  claim @settled.size + @strangers.size <= @room
  claim every id: Int {
    if @settled.has(id) or @strangers.has(id) {
      id < @next_id and @settled.has(id) != @strangers.has(id)
    }
  }

// `room` is how many connections the server has room for.
pub fn Hall.new(room: Size) -> Hall { Hall { room } }

fn Hall.has(self, id: Int) -> Bool { @settled.has(id) or @strangers.has(id) }

fn Hall.admit(edit self) -> Int? {
  // Strangers never keep a newcomer out, and settled connections never make way.
  claim (result is none) == (@settled.size == @room)
  claim @room == old @room and identical(@settled, old @settled)

  // The newcomer comes after everyone else. Just the earliest makes way, and only if it has to.
  spec was_full = old @settled.size + old @strangers.size == old @room
  claim if result is some(id) { id == old @next_id }
  claim every id: Int {
    is_earliest = every other: Int {
      if (old @strangers).has(other) { id <= other }
    }

    @strangers.has(id)
      == (result == id or ((old @strangers).has(id) and not (was_full and is_earliest)))
  }

  if @settled.size + @strangers.size == @room {
    earliest = try @strangers.pop_first()
    prove (old @strangers).has(earliest.key)
    seat_lost.derive(earliest.key).wake_all()
  }

  id = @next_id
  @next_id += 1
  _ = @strangers.put(id, ())
  id
}

fn Hall.settle(edit self, id: Int) -> Bool {
  claim result == (old self).has(id) and @settled.has(id) == result
  claim @differs_only_at(old self, id)

  if @strangers.remove(id) is not none { @settled.add(id) }
  @settled.has(id)
}

fn Hall.release(edit self, id: Int) {
  claim not @has(id) and @differs_only_at(old self, id)

  @settled.swap_remove(id)
  _ = @strangers.remove(id)
}

spec fn Hall.differs_only_at(self, before: Hall, id: Int) -> Bool {
  @room == before.room and @next_id == before.next_id and every other: Int {
    if other != id {
      @settled.has(other) == before.settled.has(other)
        and @strangers.has(other) == before.strangers.has(other)
    }
  }
}
