// A game of tossing a nesting doll across a toy shelf. README.md has a map of the files.
import ./controls { AimControls, Retries }
import ./play
import ./rules/advice { advice }
import ./scoreboard { RoomTitle, Scoreboard }
import ./stage { Stage }
import ./victory { Victory }

view Page() {
  <main>
    <header>
      <RoomTitle/>
      <Scoreboard/>
    </header>
    <div class="theater">
      <Stage/>
      if play.game.is_won { <Victory/> }
    </div>
    <p class="tip" role="status">{advice(play.game) else play.room.tip}</p>
    <footer>
      <Retries/>
      <AimControls/>
    </footer>
  </main>
}
