// The dialog for choosing a room. Every room is open from the start.
import ./art/cabinet { view_box }
import ./panel { Panel }
import ./play
import ./rooms/all { rooms }
import ./rooms/kit { Room }
import ./rules/game { Game }
import ./saved
import ./scene { Scene, wallpaper }
import ./star_row { Stars }

pub view RoomList(on.close) {
  total = "{saved.all_stars} of {3 * rooms.size} stars"

  <Panel title="Rooms" note={total} is_wide={true} on.close={on.close()}>
    <div class="rooms">
      for index, room in rooms key index {
        <RoomCard
          room={room}
          index={index}
          on.choose={
            play.choose(index)
            on.close()
          }
        />
      }
    </div>
  </Panel>
}

view RoomCard(room: Room, index: Int, on.choose) {
  live tosses = saved.game_in(room).tosses

  is_current = index == play.room_index

  <button
    class="plain room"
    aria-label={room.title}
    aria-describedby={if @tosses > 0 { "score-{index} under-way-{index}" } else { "score-{index}" }}
    aria-current={is_current}
    autofocus={is_current}
    on.click={on.choose()}
  >
    <svg class="thumbnail {wallpaper(index)}" viewBox={view_box} aria-hidden="true">
      <Scene game={Game(room.layout)}/>
    </svg>
    <strong>"{index + 1}. {room.title}"</strong>
    <span class="score" id="score-{index}">
      if room.par is not none { <Stars earned={saved.stars_in(room)}/> }
      match (saved.best_in(room), room.par) {
        (some(best), some(par)) => "Best {best}, par {par}"
        (some(best), none) => "Best {best}, no par yet"
        (none, some(par)) => "Par {par}"
        (none, none) => "No par yet"
      }
    </span>
    if @tosses > 0 {
      <span class="under-way" id="under-way-{index}">
        "Under way, {@tosses.with_noun("toss", "tosses")}"
      </span>
    }
  </button>
}
