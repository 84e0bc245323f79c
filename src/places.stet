// Who the server has room for. A connection takes a place once its token has been accepted.
must only panic explicitly

import ./requests { Role }

// A rig's old connection may linger after its link has dropped, so one isn't enough.
const kept_for_rigs = 2

// This isn't a `shared_state`, whose changes panic when memory is nearly full. That would keep a
// rig out, or leave a place taken for good.
pub shared port Places = Occupancy { admit, release }

// However a connection ends, its place is dropped, and is free again.
pub unique type Place { id: Int } cleanup Places.release(id)

// The sets hold the ids of the places that are taken.
pub type Occupancy {
  capacity: Int,
  rigs: Set<Int> = Set(),
  viewers: Set<Int> = Set(),
  last_id: Int = 0,
}
  claim @rigs.size + @viewers.size <= @capacity and @viewers.size <= @capacity - kept_for_rigs
  claim every id: Int {
    if @rigs.has(id) or @viewers.has(id) { id <= @last_id }
  }

pub fn Occupancy.new(capacity: Int) -> Occupancy {
  Occupancy { capacity: max(capacity, kept_for_rigs) }
}

fn Occupancy.admit(edit self, role: Role) -> Place? {
  // **The rig's room.** Only other rigs can keep a rig out, and it takes two of them.
  claim if role is :rig and (old @rigs).size < 2 { result is not none }

  // Nobody is refused while there's a free place that they may have.
  claim (result is not none)
    == ((old @rigs).size + (old @viewers).size < @capacity
      and (role is :rig or (old @viewers).size + 2 < @capacity))

  // Whoever is let in takes one new place, and nobody loses theirs.
  claim @capacity == old @capacity
  claim if result is some(place) {
    not (old @rigs).has(place.id) and not (old @viewers).has(place.id)
  }

  claim every id: Int {
    is_new = result is some(place) and place.id == id
    @rigs.has(id) == ((old @rigs).has(id) or (is_new and role is :rig))
      and @viewers.has(id) == ((old @viewers).has(id) or (is_new and role is :viewer))
  }

  if @rigs.size + @viewers.size >= @capacity { return none }
  if role is :viewer and @viewers.size + kept_for_rigs >= @capacity { return none }

  @last_id += 1
  match role {
    :rig => @rigs.add(@last_id)
    :viewer => @viewers.add(@last_id)
  }

  Place { id: @last_id }
}

fn Occupancy.release(edit self, id: Int) {
  // It frees just that place, even if it's run twice.
  claim @capacity == old @capacity
  claim every other: Int {
    @rigs.has(other) == ((old @rigs).has(other) and other != id)
      and @viewers.has(other) == ((old @viewers).has(other) and other != id)
  }

  @rigs.swap_remove(id)
  @viewers.swap_remove(id)
}
