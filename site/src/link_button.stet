// "Copy link", and the dialog that shows the link for copying by hand.
import icons { Icon }
import ./making/own_room { OwnRoom }
import ./panel { Panel }
import ./sharing

data Shown { link: Text, is_copied: Bool? = none }

var shown: Shown? = none

action copy_link(room: OwnRoom) {
  restart if running

  link = sharing.link_to(room) else return
  @shown = Shown { link }
  is_copied = await Clipboard.write(link)
  if edit @shown is some(open) { open.is_copied = is_copied }
}

pub fn close() { @shown = none }

// A room that has no par has no link, and so no button.
pub view LinkButton(room: OwnRoom, children: view(), ...button) {
  if room.par() is none { return }

  <button on.click={copy_link(room)} ...><Icon name={icons.link}/>children()</button>
}

pub view LinkDialog() {
  open = @shown else return

  <Panel title="Send this room" on.close={close()}>
    <p role="status">
      match open.is_copied {
        some(true) => "Copied. Whoever opens it gets the room as it is now, with its par."
        some(false) => "This browser wouldn't copy it, so copy it from here."
        none => "Copying…"
      }
    </p>
    <textarea aria-label="Link" readonly autofocus value={open.link}></textarea>
  </Panel>
}
