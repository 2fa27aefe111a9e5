// The picture of the room, which is also what the player pulls on.
import ./art/arc { Verdict }
import ./art/cabinet { BackWall, view_box }
import ./art/coach { Coach }
import ./art/tags { tags_in }
import ./effects { Bursts }
import ./play
import ./rules/forecast { forecast }
import ./saved
import ./scene { Scene, wallpaper }
import ./slingshot { Pull }

// A slack pull shows no arc, since letting go of it wouldn't toss her.
live is_slack = slingshot.pull is some(pull) and pull.aim is none

live outlook = if play.game.can_toss() and not @is_slack {
  some(forecast(play.game, play.aim))
} else {
  none
}

live plate_tags = tags_in(play.room.layout)

live needs_coach = play.room_index == 0
  and saved.all_stars == 0
  and play.game.tosses == 0
  and slingshot.pull is none
  and not play.is_showing

pub view Stage() {
  <svg
    class="stage {wallpaper(play.room_index)}"
    class.pulling={slingshot.pull is not none}
    viewBox={view_box}
    role="img"
    aria-label="The toy shelf"
    on.pointerdown={slingshot.grab(event)}
    on.pointermove={slingshot.stretch(event)}
    on.pointerup={slingshot.release(event)}
    on.pointercancel={slingshot.cancel()}
    on.contextmenu={slingshot.cancel()}
  >
    <BackWall window_x={play.room.window_x}/>
    <Scene key={play.room.key()} game={play.game} tags={@plate_tags} outlook={@outlook}/>
    if @outlook is some(outlook) {
      <Verdict forecast={outlook} game={play.game} tags={@plate_tags}/>
    }
    if @needs_coach { <Coach doll={play.game.doll.body.position}/> }
    <Bursts/>
    if slingshot.pull is some(pull) { <Band pull={pull}/> }
  </svg>
}

view Band(pull: Pull) {
  <g class="band" class.slack={pull.aim is none}>
    <circle cx={pull.from.x} cy={pull.from.y} r="18"/>
    <line x1={pull.from.x} y1={pull.from.y} x2={pull.to.x} y2={pull.to.y}/>
    <circle class="knob" cx={pull.to.x} cy={pull.to.y} r="9"/>
  </g>
}
