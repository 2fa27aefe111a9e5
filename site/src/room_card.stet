// A room's picture, title and score, as a button for going there.
import ./art/cabinet { view_box }
import ./kept_games
import ./rooms/all
import ./rooms/kit { Room }
import ./saved
import ./scene { wallpaper }
import ./star_row { Stars }

// `index` counts on past the twelve, and `room` is none if it can't be played. The children are its
// picture.
pub view RoomCard(
  title: Str,
  room: Room?,
  index: Int,
  is_current: Bool,
  children: view(),
  on.choose,
) {
  live tosses = room.map(it => kept_games.game_in(it).tosses) else 0

  number = room.map(it => all.index_of(it)) else none

  <button
    class="plain room"
    aria-label={title}
    aria-describedby={if @tosses > 0 { "score-{index} under-way-{index}" } else { "score-{index}" }}
    aria-current={is_current}
    autofocus={is_current}
    on.click={on.choose()}
  >
    <svg class="thumbnail {wallpaper(number)}" viewBox={view_box} aria-hidden="true">
      children()
    </svg>
    <strong>
      if number is some(at) { "{at + 1}. {title}" } else { {title} }
    </strong>
    <span class="score" id="score-{index}">
      if room is some(playable) { <Score room={playable}/> } else { "Needs mending" }
    </span>
    if @tosses > 0 {
      <span class="under-way" id="under-way-{index}">
        "Under way, {@tosses.with_noun("toss", "tosses")}"
      </span>
    }
  </button>
}

view Score(room: Room) {
  if room.par is not none { <Stars earned={saved.stars_in(room)}/> }
  match (saved.best_in(room), room.par) {
    (some(best), some(par)) => "Best {best}, par {par}"
    (some(best), none) => "Best {best}, no par yet"
    (none, some(par)) => "Par {par}"
    (none, none) => "No par yet"
  }
}
