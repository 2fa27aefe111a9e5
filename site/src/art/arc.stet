// The dotted line that shows where a toss would go, and what would come of it.
import ../rules/forecast { Forecast, Outcome }
import ../rules/game { Game }
import ../rules/geometry { Rect, Vector }
import ../rules/placing { nearest_clear }
import ../rules/sizes { Layers, radius }
import ./matryoshka { Silhouette, face_area }
import ./signs { sign_areas }
import ./tags { Tag }

pub view Arc(forecast: Forecast, size: Layers) {
  end = forecast.end

  <g class="arc {tone(forecast.outcome)}">
    <path class="dots" d={dots(forecast.path)}/>
    <path class="dots onward" d={dots(forecast.onward)}/>
    <g class="ghost-doll" transform="translate({end.x.to_fixed(1)} {end.y.to_fixed(1)})">
      <Silhouette size={size}/>
    </g>
  </g>
}

// Each dot is a line of no length with round ends.
fn dots(points: [Vector]) -> Text {
  points.map(point => "M {point.x.to_fixed(1)} {point.y.to_fixed(1)} v 0").join(" ")
}

fn tone(outcome: Outcome) -> Literal {
  match outcome {
    :sheds(_) | :never_settles => "hard"
    :puts_on(_) | :leaves => "happy"
    :stops => "soft"
  }
}

// The picture is small on a phone, so its words are drawn larger there, as in style.css.
fn lettering_size() -> F64 {
  if Window.matches_media("(max-width: 46rem)") { 34.0 } else { 23.0 }
}

// The room that's left on each side for the letters' dark outline.
const outline = 5.0

var font_size = lettering_size()

task follow_window {
  loop {
    await Window.wait_for(["resize"])
    @font_size = lettering_size()
  }
}

// The words are stretched to a set length, so that they fill the same box in any font.
pub view Verdict(forecast: Forecast, game: Game, tags: [Tag]) {
  box = place(forecast, game, tags, @font_size) else return

  <text
    class="verdict lettering {tone(forecast.outcome)}"
    x={box.middle()}
    y={box.top + 1.1 * @font_size}
    textLength={box.width - 2.0 * outline}
    lengthAdjust="spacingAndGlyphs"
    style.font-size="{@font_size}px"
  >
    {wording(forecast.outcome).0}
  </text>
}

// The words, and their length in ems.
fn wording(outcome: Outcome) -> (Text, F64) {
  match outcome {
    :sheds(size) => ("Knocks off shell {size}", 8.6)
    :puts_on(size) => ("Puts on shell {size}", 7.1)
    :leaves => ("Home!", 3.1)
    :stops => ("Stops here", 5.2)
    :never_settles => ("Never settles", 6.4)
  }
}

// They go just above the doll that's drawn at the arc's end, or as near to there as is clear.
fn place(forecast: Forecast, game: Game, tags: [Tag], font_size: F64) -> Rect? {
  (end, reach) = (forecast.end, radius(game.doll.layers()))
  ghost = Rect { left: end.x - reach, top: end.y - reach, width: 2.0 * reach, height: 2.0 * reach }
  (width, height) = (wording(forecast.outcome).1 * font_size + 2.0 * outline, 1.5 * font_size)
  wanted = Rect { left: end.x - width / 2.0, top: ghost.top - height - 10.0, width, height }
  face = face_area(game.doll.body.position, game.doll.layers())
  signs = sign_areas(game.blocks, game.exit, tags.map(tag => tag.area))
  nearest_clear(wanted, signs + [face, ghost])
}
