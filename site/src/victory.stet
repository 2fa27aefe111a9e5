// The card that comes up when she's home.
import ./finale
import ./link_button { LinkButton }
import ./making/design { highest_par }
import ./own_rooms
import ./places
import ./play
import ./rooms/all { rooms }
import ./rules/progress { stars }
import ./saved
import ./star_row { Stars }

pub view Victory(on.browse) {
  (tosses, taken) = (play.game.tosses, play.game.tosses.with_noun("toss", "tosses"))
  next = play.room_index.map(index => index + 1)

  <section class="victory" aria-label="Room finished">
    <h2>
      if play.is_helped {
        "She's home, with help!"
      } else if finale.is_due {
        "The whole family is home!"
      } else {
        "She's home!"
      }
    </h2>
    if play.is_helped {
      <p>"{taken}."</p>
    } else if play.room.par is some(par) {
      <div class="prize"><Stars earned={stars(tosses, par)}/></div>
      <p>"{taken}, and par is {par}."</p>
    } else if tosses > highest_par {
      <p>"{taken}. It takes {highest_par} or fewer to set a par."</p>
    } else {
      <p>"{taken}, in a room that has since been changed."</p>
    }
    if not play.is_helped and saved.best_in(play.room) is some(best) and best < tosses {
      <p>"Your best is {best}."</p>
    }
    if finale.is_due {
      <p>"That's every room, with {saved.all_stars} of {3 * rooms.size} stars."</p>
    }
    <div class="choices">
      <button on.click={places.go_to(play.room.key())}>"Play again"</button>
      if own_rooms.source_of(play.room) is some(own) {
        <LinkButton room={own}>"Copy link"</LinkButton>
      }
      if next is some(index) and index < rooms.size and not finale.is_due {
        <button class="primary" autofocus on.click={play.enter(rooms[index])}>"Next room"</button>
      } else if places.made_id is some(id) {
        <button class="primary" autofocus on.click={places.build(id)}>"Back to building"</button>
      } else {
        <button class="primary" autofocus on.click={on.browse()}>"Choose a room"</button>
      }
    </div>
  </section>
}
