// Finding a room by its key, among the twelve and Your rooms.
import ./making/design { Design, copy_of }
import ./making/layouts { plan_of }
import ./own_rooms
import ./rooms/all { rooms }
import ./rooms/kit { Room }
import ./rooms/room_key { OwnId, RoomKey }

// A room needs mending if the player made it, and it breaks a rule. A shared one that does so can't
// be changed, and counts as missing.
pub type Found = playable(Room) | needs_mending(OwnId) | missing

pub fn look_up(key: RoomKey) -> Found {
  if playable(key) is some(room) { return :playable(room) }
  if key is :own(id) and own_rooms.is_made(id) { :needs_mending(id) } else { :missing }
}

pub fn playable(key: RoomKey) -> Room? {
  match key {
    :built_in(title) => rooms.first_where(it => it.title == title)
    :own(id) => (try own_rooms.find(id)).playable(id)
  }
}

// A room can be copied even if it breaks a rule.
pub fn design_for_copy(key: RoomKey) -> Design? {
  if key is :own(id) {
    design = (try own_rooms.find(id)).design
    return copy_of(design.title, design.tip, design.plan)
  }

  room = try playable(key)
  copy_of(room.title, room.tip, plan_of(room.layout))
}
