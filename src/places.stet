// Limits how many connections the onlookers, or one painter, may hold. Nothing here is saved.
// src/room.stet says how places relate to seats.
must only panic explicitly  // A panic in a shared value would end the server.

import ./painters { Badge }
import ./refusal { Refusal }

const places_per_token = 8

// Connections that share a limit. A badge is for one token, so a new token has places of its own.
pub type Group = onlookers | painter(Badge)

pub shared port Places = Register { reserve, release }

// One connection's place. It's given back when it's dropped, even by a panic.
pub unique type Place { pub readonly group: Group, id: Int } cleanup Places.release(group, id)

pub fn take_place(group: Group) -> Place {
  // The place is the one that was reserved, and none is reserved for nobody.
  claim Places.reserve.calls.size == 1
  claim every Places.reserve(asked) returned reserved {
    asked == group and if succeeds { reserved == result.id } else { reserved is none }
  }

  id = Places.reserve(group) else fail Refusal.try_later
  Place { group, id }
}

// Places go by ids and not by a count, since a cleanup that's interrupted runs again.
pub type Register { room: Size, held: Map<Group, Set<Int>> = Map(), next_id: Int = 0 }
  // Neither limit is ever exceeded.
  claim 4 * ids_of(@held, :onlookers).size <= 3 * @room
  claim every badge: Badge { ids_of(@held, :painter(badge)).size <= 8 }

  // However small the server is, onlookers never have all of it.
  claim if @room > 0 { ids_of(@held, :onlookers).size < @room }

  claim every group: Group {
    every id in ids_of(@held, group) { id < @next_id }
  }

spec fn ids_of(held: Map<Group, Set<Int>>, group: Group) -> Set<Int> { held.get(group) else Set() }

// `room` is how many connections the server has room for.
pub fn Register.new(room: Size) -> Register { Register { room } }

fn Register.limit(self, group: Group) -> Int {
  match group {
    :onlookers => @room * 3 / 4
    :painter(_) => places_per_token
  }
}

fn Register.reserve(edit self, group: Group) -> Int? {
  // A place is only refused if one more would be too many.
  spec had = ids_of(old @held, group).size
  claim (result is none) == if group is :onlookers { 4 * (had + 1) > 3 * @room } else { had == 8 }

  // It takes one place, under an id that has never been used, and leaves the others alone.
  claim @room == old @room and @next_id >= old @next_id
  claim if result is some(id) { old @next_id <= id and ids_of(@held, group).size == had + 1 }
  claim every other: Group {
    every id: Int {
      ids_of(@held, other).has(id)
        == (ids_of(old @held, other).has(id) or (other == group and result == id))
    }
  }

  if (@held.get(group)?.size else 0) >= @limit(group) { return none }
  id = @next_id
  @next_id += 1
  @held.get_or_insert(group, Set()).add(id)
  id
}

fn Register.release(edit self, group: Group, id: Int) {
  // It frees that place and no other, however often it's called.
  claim @room == old @room and @next_id == old @next_id
  claim every other: Group {
    every kept: Int {
      ids_of(@held, other).has(kept)
        == (ids_of(old @held, other).has(kept) and (other != group or kept != id))
    }
  }

  edit ids = @held.get(group) else return
  ids.swap_remove(id)
  if ids.is_empty() { @held.swap_remove(group) }
}
