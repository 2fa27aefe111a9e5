// Everything in a room that's being played, from back to front. `DrawnPlan` draws one that's being
// built, and art/fittings says how the two differ.
import ./art/arc { Arc }
import ./art/fittings { Fittings }
import ./art/matryoshka { Figure, Mood, ShellBack, ShellFront, face_area }
import ./art/tags { Tag, Tags, has_tag_on }
import ./art/toys { Toy }
import ./rules/blocks { fits }
import ./rules/forecast { Forecast }
import ./rules/game { Game }
import ./rules/geometry { Vector, vector }
import ./rules/nest { Shell }
import ./rules/sizes { radius }

pub fn translate(point: Vector) -> Text { "translate({point.x.to_fixed(1)} {point.y.to_fixed(1)})" }

// The wallpaper changes every four rooms, and Your rooms have one of their own.
pub fn wallpaper(room_index: Int?) -> Literal {
  index = room_index else return "indigo-wall"
  match index / 4 {
    0 => "blue-wall"
    1 => "green-wall"
    else => "plum-wall"
  }
}

// The arc goes behind her, since it starts where she is. So do the tags, and any toy that has one
// on it, so that neither a tag nor her face is ever hidden by that.
pub view Scene(game: Game, tags: [Tag], outlook: Forecast? = none) {
  <Fittings blocks={game.blocks} gates={game.gates} exit={game.exit} layers={game.doll.layers()}>
    for i, block in game.blocks key i {
      if has_tag_on(block.area, tags) { <Toy block={block}/> }
    }
    <Tags tags={tags}/>
    for shell in game.doll.nest.loose {
      <g transform={translate(shell.body.position)}>
        <ShellBack size={shell.size} lid_shift={lid_shift(shell, game)}/>
      </g>
    }
    <Cups shells={game.doll.nest.loose.filter(shell => not is_in_front(shell, game))}/>
    if outlook is some(forecast) { <Arc forecast={forecast} size={game.doll.layers()}/> }
    <Heroine game={game}/>
    <Cups shells={game.doll.nest.loose.filter(shell => is_in_front(shell, game))}/>
    for i, block in game.blocks key i {
      if not has_tag_on(block.area, tags) { <Toy block={block}/> }
    }
  </Fittings>
}

view Cups(shells: [Shell]) {
  for shell in shells {
    <g class="shell" transform={translate(shell.body.position)}><ShellFront size={shell.size}/></g>
  }
}

// She flies behind the cups, so that she's seen to drop into one. Once she has stopped, a cup stays
// in front only if she's sitting in it with her whole face above its rim.
fn is_in_front(shell: Shell, game: Game) -> Bool {
  body = game.doll.body
  chin = face_area(body.position, game.doll.layers()).bottom()
  can_see_out = shell.is_in_line(body.position) and chin < shell.mouth().y
  not game.is_won and (can_see_out or not body.is_resting())
}

// A lid goes on whichever side has a clear bit of floor, and otherwise right behind its cup.
fn lid_shift(shell: Shell, game: Game) -> F64 {
  solids = blocks.cabinet + game.blocks
  (center, reach) = (shell.body.position, radius(shell.size))
  [-1.2, 1.2].first_where(shift => {
    spot = center + vector(shift * reach, 0.0)
    is_over_floor = not fits(spot + vector(0.0, reach + 4.0), 1.0, solids)
    fits(spot, 0.8 * reach, solids) and (is_over_floor or not shell.body.is_resting())
  }) else 0.0
}

// She leans into her flight, and rocks on her base when she stops. The key starts her pop afresh
// whenever her size changes.
view Heroine(game: Game) {
  doll = game.doll
  velocity = if game.is_won { vector(0.0, 0.0) } else { doll.body.velocity }
  tilt = (velocity.x / 22.0).clamp(-32.0, 32.0).round()
  mood: Mood = if velocity.length() > 260.0 { :thrilled } else { :calm }
  door = game.exit.door
  to_doorstep = if game.is_won {
    vector(door.middle(), door.bottom()) - doll.feet()
  } else {
    vector(0.0, 0.0)
  }

  <g class="doll" class.home={game.is_won} transform={translate(doll.body.position)}>
    <g
      class="tilt"
      class.resting={doll.body.is_resting()}
      style.rotate="{tilt}deg"
      style.translate="{to_doorstep.x}px {to_doorstep.y}px"
    >
      <g class="pop" key={doll.layers()}><Figure size={doll.layers()} mood={mood}/></g>
    </g>
  </g>
}
