// Going from one room to another, and between playing a room and building it.
import ./building
import ./kept_games
import ./making/design { Design, bare_room, copy_of }
import ./making/layouts { plan_of }
import ./making/own_room { OwnRoom }
import ./own_rooms { is_made }
import ./play
import ./rooms/all { rooms }
import ./rooms/kit { own_key, own_prefix }
import ./saved
import ./slingshot
import ./workshop/hand

pub live current_key = if building.open_id is some(id) { own_key(id) } else { play.room.key() }

// The id of the room that's being played, if the player made it.
pub live made_id = if play.room.own_id is some(id) and is_made(id) { some(id) } else { none }

// Goes to a room as it's kept now. One that breaks a rule opens in the workshop, and for one that's
// no longer there it's the first room.
pub fn go_to(key: Str) {
  room = saved.room_with(key)
  if room is none and key.strip_prefix(own_prefix) is some(id) and is_made(id) { return build(id) }
  building.set_open(none)
  play.enter(room else rooms[0])
}

// Choosing the room that she's already in changes nothing, unless it's won, or another tab has
// played in it or changed it since.
pub fn choose(key: Str) {
  if building.is_open or key != @current_key or play.has_won or play.is_behind() { go_to(key) }
}

pub fn build(id: Str) {
  // A pointer that's down as its picture goes is never heard to lift.
  slingshot.cancel()
  hand.cancel()
  play.put_away()
  building.set_open(id)
}

pub fn try_it() {
  if saved.room_with(@current_key) is not none { go_to(@current_key) }
}

// Opens the workshop on a copy of the room that has this key, or else on a bare floor.
pub fn make(source: Str) {
  build(own_rooms.add(OwnRoom(copy_with(source) else bare_room, Clock.now().ms())))
}

fn copy_with(key: Str) -> Design? {
  if key.strip_prefix(own_prefix) is some(id) {
    design = (try own_rooms.find(id)).design
    return copy_of(design.title, design.tip, design.plan)
  }

  room = try saved.room_with(key)
  copy_of(room.title, room.tip, plan_of(room.layout))
}

pub fn delete(id: Str) {
  erase(id)
  if @current_key == own_key(id) { go_to(play.room.key()) }
}

fn erase(id: Str) {
  claim before Storage.set(_, key, _) { key == "room/" + id or key == "game/" + ("own/" + id) }

  own_rooms.remove(id)
  kept_games.keep_under(own_key(id), none)
}

// Another tab may delete the room that's open in the workshop.
task leave_deleted_room {
  run while building.open_id is not none and not building.is_open

  go_to(play.room.key())
}
