// Sending a room by a link, and opening one that was sent.
import browser
import router
import widgets/toasts
import ./making/link { link_text, read_link }
import ./making/own_room { OwnRoom }
import ./own_rooms
import ./places

// The room goes after the "#", which no server is sent.
const marker = "room="

pub fn link_to(room: OwnRoom) -> Text? { "{window.origin}/#{marker}{try link_text(room)}" }

pub live sent_text = router.fragment().strip_prefix(marker).map(text => Text(text))

pub fn open_link(text: Str) {
  // The link is taken out of the address, or a reload would open it again.
  router.replace("/")
  sent = read_link(text, Clock.now().ms())
    else return toasts.show("That link isn't a room that can be won.", kind: :error, duration: 20s)
  places.go_to(:own(own_rooms.receive(sent)))
}
