// The card that comes up when she's home.
import ./play
import ./rooms/all { rooms }

pub view Victory() {
  next = play.room_index + 1

  <section class="victory" aria-label="Room finished">
    <h2>"She's home!"</h2>
    <p>"{play.game.tosses.with_noun("toss", "tosses")}, and par is {play.room.par}."</p>
    <div class="choices">
      <button on.click={play.enter(play.room_index)}>"Play again"</button>
      if next < rooms.size {
        <button class="primary" autofocus on.click={play.enter(next)}>"Next room"</button>
      }
    </div>
  </section>
}
