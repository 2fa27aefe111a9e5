// A game of tossing a nesting doll across a toy shelf. README.md has a map of the files.
import icons { Icon }
import ./controls { AimControls, Retries }
import ./play
import ./room_list { RoomList }
import ./rules/advice { advice }
import ./scoreboard { RoomTitle, Scoreboard }
import ./sound
import ./stage { Stage }
import ./victory { Victory }

var is_browsing = false

live tip = if play.is_showing {
  "Here's one way through. Your own game is waiting just as you left it."
} else {
  advice(play.game) else play.room.tip
}

view Page() {
  <main>
    <header>
      <RoomTitle/>
      <Scoreboard/>
      <nav>
        <button on.click={@is_browsing = true}><Icon name={icons.layout_grid}/>"Rooms"</button>
        <button
          class="icon"
          aria-label="Sound"
          aria-pressed={not sound.is_muted}
          on.click={sound.toggle()}
        >
          <Icon name={if sound.is_muted { icons.volume_x } else { icons.volume_2 }}/>
        </button>
      </nav>
    </header>
    <div class="theater">
      <Stage/>
      if play.has_won { <Victory on.browse={@is_browsing = true}/> }
    </div>
    <p class="tip" role="status">{@tip}</p>
    <footer>
      <Retries/>
      <AimControls/>
    </footer>
    if @is_browsing { <RoomList on.close={@is_browsing = false}/> }
  </main>
}
