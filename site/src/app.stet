// A game of tossing a nesting doll across a toy shelf. README.md has a map of the files.
import icons { Icon }
import widgets/dialog
import widgets/toasts
import ./building
import ./controls { AimControls, Retries, TakeOver }
import ./help { Help }
import ./keys
import ./link_button { LinkDialog }
import ./own_rooms
import ./places
import ./play
import ./room_list { RoomList }
import ./rules/advice { advice }
import ./saved
import ./scoreboard { RoomTitle, Scoreboard }
import ./sharing
import ./sound
import ./speaker { BrowserSpeaker, Speaker }
import ./stage { Stage }
import ./victory { Victory }
import ./workshop/bench_keys
import ./workshop/screen { Workshop }
import ./workshop/undoing

with Speaker = BrowserSpeaker {}

// No handler or task goes round `sound.sound`, which is silent while the sound is off.
claim never uses Speaker.play except [sound.sound]

// A score comes only from a tick of the game on the screen, and never from leaving or coming back.
claim never uses saved.record_win except [play.tick]
claim never uses own_rooms.record_win except [saved.record_win]

// No handler or task goes round `undoing.undo`, which asks before it loses a win.
claim never uses building.undo except [undoing.undo]

type OpenPanel = rooms | help

var open_panel: OpenPanel? = none

live tip = if play.is_showing {
  "Here's one way through. Your own game is waiting just as you left it."
} else if play.has_won {
  "Home, and dressed just right."
} else if play.never_settled {
  "She never settled, so that toss is taken back."
} else {
  advice(play.game) else play.room.tip_for(play.game.doll.layers())
}

task follow_links {
  restart on sharing.sent_text

  text = sharing.sent_text else return
  @open_panel = none
  link_button.close()
  sharing.open_link(text)
}

view Page() {
  <main
    class.building={building.is_open}
    on.keydown={if building.is_open { bench_keys.press(event) } else { keys.press(event) }}
  >
    if building.open_id is some(id) and building.room is some(room) {
      <Workshop key={id} id={id} room={room}><Menu/></Workshop>
    } else {
      <Theater/>
    }
    if @open_panel == :rooms { <RoomList on.close={@open_panel = none}/> }
    if @open_panel == :help { <Help on.close={@open_panel = none}/> }
    <LinkDialog/>
    <dialog.ConfirmDialog/>
    <toasts.ToastList/>
  </main>
}

view Theater() {
  <header>
    <RoomTitle/>
    <Scoreboard/>
    <Menu/>
  </header>
  <div class="captioned">
    <div class="theater">
      <Stage/>
      if play.has_won { <Victory on.browse={@open_panel = :rooms}/> }
    </div>
    <div class="caption">
      <p class="tip" role="status">{@tip}</p>
      <TakeOver/>
    </div>
  </div>
  <p class="turn-phone">"Turn your phone sideways for a bigger shelf."</p>
  <footer>
    <Retries/>
    <AimControls/>
  </footer>
}

view Menu() {
  <nav>
    if not building.is_open and places.made_id is some(id) {
      <button on.click={places.build(id)}><Icon name={icons.hammer}/>"Build"</button>
    }
    <button on.click={@open_panel = :rooms}><Icon name={icons.layout_grid}/>"Rooms"</button>
    <button
      class="icon"
      aria-label="Sound"
      aria-pressed={not sound.is_muted}
      on.click={sound.toggle()}
    >
      <Icon name={if sound.is_muted { icons.volume_x } else { icons.volume_2 }}/>
    </button>
    <button class="icon" aria-label="How to play" on.click={@open_panel = :help}>
      <Icon name={icons.circle_question_mark}/>
    </button>
  </nav>
}
