// Which room is meant.

pub type OwnId = distinct Text

// The twelve go by their titles. Two of Your rooms may share a title, with each other or with one
// of the twelve, so they go by their ids.
pub type RoomKey = built_in(title: Text) | own(id: OwnId)

// No title of the twelve begins with this.
const own_prefix = "own/"

// Browsers have games and the last room saved under this text, so it can't change.
pub fn RoomKey.to_text(self) -> Text {
  match self {
    :built_in(title) => title
    :own(id) => own_prefix + Text(id)
  }
}

// Any text gives a key, though there may be no such room.
pub fn RoomKey.from_text(text: Str) -> RoomKey {
  if text.strip_prefix(own_prefix) is some(id) { :own(OwnId(id)) } else { :built_in(text) }
}

test "a key is written as browsers have it saved, and reads back" {
  (key, text) =
    each((RoomKey.built_in("Drum Roll"), "Drum Roll"), (RoomKey.own(OwnId("a")), "own/a"))
  expect key.to_text() == text and RoomKey.from_text(text) == key
}
