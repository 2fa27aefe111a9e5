// The sparks, words and sounds that go with what happens. None of them changes the game.
import ./rules/blocks { room_width }
import ./rules/doll { Event }
import ./rules/game { Game }
import ./rules/gate { Switch }
import ./rules/geometry { Vector }
import ./sound

table Kind | words: Str        | sparks: Int {
  pop      | "Pop!"            | 10
  snug     | "Snug!"           | 8
  too_fast | "Too fast"        | 0
  too_big  | "Too big for her" | 0
  ring     | "Ding!"           | 8
  home     | ""                | 20
}

data Burst { key id: Int, kind: Kind, at: Vector }

var bursts: List<Burst> = []
var next_id = 0

action burst(kind: Kind, at: Vector) {
  overlap if running

  id = @next_id
  @next_id += 1
  @bursts.push(Burst { id, kind, at })
  await sleep(1200ms)
  @bursts.retain(it => it.id != id)
}

pub fn clear() { @bursts = [] }

pub fn mark_event(event: Event, game: Game) {
  (at, size) = (game.doll.body.position, game.doll.layers())
  match event {
    :bumped(impact) => sound.bump(impact.material, size, impact.speed)
    :knocked(_) => {
      burst(:pop, at)
      sound.pop(size)
    }
    :dressed => {
      burst(:snug, at)
      sound.snug(size)
    }
    :missed(miss) => {
      burst(if miss == :too_fast { :too_fast } else { :too_big }, at)
      sound.miss()
    }
  }
}

pub fn mark_switch(switch: Switch) {
  if switch.trigger != :bell { return sound.click() }
  burst(:ring, switch.at)
  sound.ring()
}

pub fn mark_win(game: Game) {
  burst(:home, game.doll.body.position)
  sound.fanfare()
}

pub view Bursts() {
  for shown in @bursts {
    <g class="burst {shown.kind.name}">
      for i in 0..shown.kind.sparks {
        <g transform="translate({shown.at.x} {shown.at.y}) rotate({360 * i / shown.kind.sparks + 12})">
          <path
            class="spark size-{i % 5 + 1}"
            d="M 0 -11 L 3 -3 L 11 0 L 3 3 L 0 11 L -3 3 L -11 0 L -3 -3 Z"
          />
        </g>
      }
      <text
        class="lettering words"
        x={shown.at.x.clamp(100.0, room_width - 100.0)}
        y={max(shown.at.y - if shown.kind.sparks == 0 { 110.0 } else { 70.0 }, 70.0)}
      >
        {shown.kind.words}
      </text>
    </g>
  }
}
