// Your rooms, as the browser keeps them. Each has a key of its own, so that neither a damaged one
// nor another tab's save can harm the rest.
import page
import storage
import tab as this_tab
import widgets/toasts
import ./making/own_room { OwnRoom }

const prefix = "room/"

pub const refusal = "This browser won't save this room, so it lasts only until the page is closed."

pub data Listed { key id: Text, room: OwnRoom }

// Reading a room plays its solution, so that's done again only if its text has changed.
data Reading { text: Text, room: OwnRoom? }

var readings = read_rooms(Map())
live other_tabs = storage.watch(prefix, on.outside_change: read_again())

// A tab that's frozen in the background doesn't hear of other tabs' saves.
task catch_up {
  run while this_tab.visible

  read_again()
}

// What the browser wouldn't save, which is kept until the page is closed.
var refused = Map<Text, OwnRoom>()

// The oldest is first.
pub live listed = Set.of(@readings.keys() + @refused.keys())
  .keys()
  .filter_map(id => find(id).map(room => Listed { id, room }))
  .sorted_by(it => it.room.added_at)

pub fn find(id: Str) -> OwnRoom? {
  if @refused.get(id) is some(room) { room } else { try @readings.get(id)?.room }
}

// Whether it's one that the player made, and so may change.
pub fn is_made(id: Str) -> Bool { find(id) is some(room) and not room.is_shared }

pub fn is_unsaved(id: Str) -> Bool { @refused.has(id) }

// Returns the new room's id.
pub fn add(room: OwnRoom) -> Text {
  id = page.uuid()
  save(id, room)
  id
}

pub fn save(id: Str, room: OwnRoom) {
  claim before Storage.set(_, key, _) { key == "room/" + id }

  text = room.saved_text()
  if Storage.set(:local, prefix + id, text) {
    _ = @refused.swap_remove(id)
    @readings[id] = Reading { text, room }
  } else {
    if not @refused.has(id) { toasts.show(refusal, kind: :error, duration: 10s) }
    @refused[id] = room
  }
}

pub fn remove(id: Str) {
  claim before Storage.set(_, key, _) { key == "room/" + id }

  _ = Storage.set(:local, prefix + id, none)
  _ = @refused.swap_remove(id)
  read_again()
}

// A change begins with this, so that it's made to what another tab saved last.
pub fn read_again() { @readings = read_rooms(@readings) }

fn read_rooms(known: Map<Text, Reading>) -> Map<Text, Reading> {
  var found = Map<Text, Reading>()
  for key in Storage.keys(:local) {
    id = key.strip_prefix(prefix) else continue
    text = Storage.get(:local, key) else continue
    found[id] = if known.get(id) is some(reading) and reading.text == text {
      reading
    } else {
      Reading { text, room: OwnRoom.from_saved_text(text) }
    }
  }

  found
}
