// The figures above the picture.
import ./art/matryoshka { Figure }
import ./own_rooms
import ./play
import ./rooms/all { rooms }
import ./rules/sizes { most_layers, radius }

pub view RoomTitle() {
  <hgroup class.own={play.room_index is none}>
    <h1>"Dolls Within Dolls"</h1>
    <h2>
      <span class="title">{play.room.title}</span>
      if play.room_index is some(index) { <small>" {index + 1} of {rooms.size}"</small> }
      if own_rooms.source_of(play.room) is some(own) and own.is_shared { <small>" Shared"</small> }
    </h2>
  </hgroup>
}

pub view Scoreboard() {
  layers = play.game.doll.layers()
  wanted = play.game.exit.wanted

  <div class="scoreboard">
    <svg class="family" viewBox="0 0 330 116" aria-hidden="true">
      for size in 1..=most_layers {
        <g
          class="member"
          class.shed={size > layers}
          transform="translate({place_in_row(size)} {98.0 - radius(size)})"
        >
          <Figure size={size} mood={if size > layers { :asleep } else { :calm }}/>
        </g>
      }
      <path class="goal" d="M 4 111 H {place_in_row(wanted) + 0.8 * radius(wanted)}"/>
    </svg>
    <dl>
      <div class.matched={layers == wanted}><dt>"Wearing"</dt><dd>{layers}</dd></div>
      <div class.matched={layers == wanted}><dt>"Exit wants"</dt><dd>{wanted}</dd></div>
      <div class="tosses">
        <dt>"Tosses"</dt>
        <dd>{play.game.tosses}</dd>
        if play.is_helped { <dd class="helped">"Helped"</dd> }
      </div>
      <div><dt>"Par"</dt><dd>{play.room.par.map(par => "{par}") else "–"}</dd></div>
    </dl>
  </div>
}

// Each doll is wider than the last, so the steps between them grow.
fn place_in_row(size: Int) -> F64 { F64(7 * size * size + 24 * size - 14) }
