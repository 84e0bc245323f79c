// A place is given back when it's removed from its list.
test "whoever comes and goes, two rigs fit, and viewers get the rest" (
  capacity: u8,
  steps: List<(Role, Bool)>,
) {
  size = 2 + Int(capacity) % 5
  with Places = Occupancy(size) {
    var rigs = List<Place>(), viewers = List<Place>()
    for (role, is_leaving) in steps {
      has_room = rigs.size + viewers.size < size and (role is :rig or viewers.size < size - 2)
      edit held = if role is :rig { rigs } else { viewers }
      if is_leaving {
        if not held.is_empty() { _ = held.remove(0) }
      } else if Places.admit(role) is some(place) {
        expect has_room
        held.push(place)
      } else {
        expect not has_room
      }
    }

    while Places.admit(:viewer) is some(place) { viewers.push(place) }
    while Places.admit(:rig) is some(place) { rigs.push(place) }
    expect rigs.size >= 2 and rigs.size + viewers.size == size
  }
}

test "two rigs fit in any memory" with Places = Occupancy(each(0, 1, 2)) {
  expect Places.admit(:viewer) is none
  rigs = [Places.admit(:rig), Places.admit(:rig), Places.admit(:rig)]
  expect rigs[0] is not none and rigs[1] is not none and rigs[2] is none
}
