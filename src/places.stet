// Limits how many connections the onlookers may hold. Nothing here is saved.
must only panic explicitly  // A panic in a shared value would end the server.

pub shared port Places = Register { reserve, release }

// One connection's place. It's given back when it's dropped, even by a panic.
pub unique type Place { id: Int } cleanup Places.release(id)

// Returns none if all the places are taken.
pub fn take_place() -> Place? { Place { id: try Places.reserve() } }

// Places go by ids and not by a count, since a cleanup that's interrupted runs again.
pub type Register { room: Size, held: Set<Int> = Set(), next_id: Int = 0 }

// `room` is how many connections the server has room for.
pub fn Register.new(room: Size) -> Register { Register { room } }

fn Register.reserve(edit self) -> Int? {
  if @held.size >= @room * 3 / 4 { return none }
  id = @next_id
  @next_id += 1
  @held.add(id)
  id
}

fn Register.release(edit self, id: Int) { @held.swap_remove(id) }
