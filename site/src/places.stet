// Going from one room to another, and between playing a room and building it.
import ./building
import ./catalog
import ./kept_games
import ./making/design { bare_room }
import ./making/own_room { OwnRoom }
import ./own_rooms { is_made }
import ./play
import ./rooms/all { rooms }
import ./rooms/room_key { OwnId, RoomKey }
import ./slingshot
import ./workshop/hand

pub live current_key: RoomKey = if building.open_id is some(id) {
  :own(id)
} else {
  play.room.key()
}

// The id of the room that's being played, if the player made it.
pub live made_id = if play.room.own_id is some(id) and is_made(id) { some(id) } else { none }

// Goes to a room as it's kept now. One that breaks a rule opens in the workshop, and for one that's
// no longer there it's the first room.
pub fn go_to(key: RoomKey) {
  room = match catalog.look_up(key) {
    :playable(found) => found
    :needs_mending(id) => return build(id)
    :missing => rooms[0]
  }

  building.set_open(none)
  play.enter(room)
}

// Choosing the room that she's already in changes nothing, unless it's won, or another tab has
// played in it or changed it since.
pub fn choose(key: RoomKey) {
  if building.is_open or key != @current_key or play.has_won or play.is_behind() { go_to(key) }
}

pub fn build(id: OwnId) {
  // A pointer that's down as its picture goes is never heard to lift.
  slingshot.cancel()
  hand.cancel()
  play.put_away()
  building.set_open(id)
}

pub fn try_it() {
  if catalog.playable(@current_key) is not none { go_to(@current_key) }
}

// Opens the workshop on a copy of the room that has this key, or else on a bare floor.
pub fn make(source: RoomKey?) {
  copied = if source is some(key) { catalog.design_for_copy(key) } else { none }
  build(own_rooms.add(OwnRoom(copied else bare_room, Clock.now().ms())))
}

pub fn delete(id: OwnId) {
  erase(id)
  if @current_key == :own(id) { go_to(play.room.key()) }
}

fn erase(id: OwnId) {
  claim before Storage.set(_, key, _) {
    key == "room/" + Text(id) or key == "game/" + ("own/" + Text(id))
  }

  own_rooms.remove(id)
  kept_games.keep_under(:own(id), none)
}

// Another tab may delete the room that's open in the workshop.
task leave_deleted_room {
  run while building.open_id is not none and not building.is_open

  go_to(play.room.key())
}
