// Sending a room by a link, and opening one that was sent.
import browser
import router
import widgets/toasts
import ./making/link { is_same_room, link_text, read_link }
import ./making/own_room { OwnRoom }
import ./own_rooms
import ./places
import ./rooms/kit { own_key }

// The room goes after the "#", which no server is sent.
const marker = "room="

pub fn link_to(room: OwnRoom) -> Text? { "{window.origin}/#{marker}{try link_text(room)}" }

pub live sent_text = router.fragment().strip_prefix(marker).map(text => Text(text))

pub fn open_link(text: Str) {
  // The link is taken out of the address, or a reload would open it again.
  router.replace("/")
  sent = read_link(text, Clock.now().ms())
    else return toasts.show("That link isn't a room that can be won.", kind: :error, duration: 20s)
  places.go_to(own_key(receive(sent)))
}

// Returns the room's id. If several match, it's the one that came by a link, or else the oldest.
fn receive(sent: OwnRoom) -> Text {
  claim Storage.set.calls.size <= 1

  own_rooms.read_again()
  found = own_rooms.listed
      .filter(it => is_same_room(it.room, sent))
      .min_by(it => not it.room.is_shared)
    else return own_rooms.add(sent)
  var room = copy found.room
  room.offer(sent.solution)
  if room != found.room { own_rooms.save(found.id, room) }
  found.id
}
