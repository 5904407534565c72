// Limits how many connections the onlookers, or one painter, may hold. Nothing here is saved.
must only panic explicitly  // A panic in a shared value would end the server.

import ./painters { Badge }
import ./refusal { Refusal }

const places_per_token = 8

// Connections that share a limit. A badge is for one token, so a new token has places of its own.
pub type Group = onlookers | painter(Badge)

pub shared port Places = Register { reserve, release }

// One connection's place. It's given back when it's dropped, even by a panic.
pub unique type Place { pub readonly group: Group, id: Int } cleanup Places.release(group, id)

pub fn take_place(group: Group) -> Place {
  id = Places.reserve(group) else fail Refusal.try_later
  Place { group, id }
}

// Places go by ids and not by a count, since a cleanup that's interrupted runs again.
pub type Register { room: Size, held: Map<Group, Set<Int>> = Map(), next_id: Int = 0 }

// `room` is how many connections the server has room for.
pub fn Register.new(room: Size) -> Register { Register { room } }

fn Register.limit(self, group: Group) -> Int {
  match group {
    :onlookers => @room * 3 / 4
    :painter(_) => places_per_token
  }
}

fn Register.reserve(edit self, group: Group) -> Int? {
  if (@held.get(group)?.size else 0) >= @limit(group) { return none }
  id = @next_id
  @next_id += 1
  @held.get_or_insert(group, Set()).add(id)
  id
}

fn Register.release(edit self, group: Group, id: Int) {
  edit ids = @held.get(group) else return
  ids.swap_remove(id)
  if ids.is_empty() { @held.swap_remove(group) }
}
