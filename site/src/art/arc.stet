// The dotted line that shows where a toss would go, and what would come of it.
import ../rules/blocks { room_width }
import ../rules/forecast { Forecast, Outcome }
import ../rules/geometry { Vector }
import ../rules/sizes { Layers, radius }
import ./matryoshka { Silhouette }

pub view Arc(forecast: Forecast, size: Layers) {
  end = forecast.end

  <g class="arc {tone(forecast.outcome)}">
    <path class="dots" d={dots(forecast.path)}/>
    <path class="dots onward" d={dots(forecast.onward)}/>
    <g class="ghost-doll" transform="translate({end.x.to_fixed(1)} {end.y.to_fixed(1)})">
      <Silhouette size={size}/>
    </g>
  </g>
}

pub view Verdict(forecast: Forecast, size: Layers) {
  end = forecast.end

  <text
    class="verdict lettering {tone(forecast.outcome)}"
    x={end.x.clamp(120.0, room_width - 120.0)}
    y={max(end.y - radius(size) - 22.0, 34.0)}
  >
    {verdict(forecast.outcome)}
  </text>
}

// Each dot is a line of no length with round ends.
fn dots(points: [Vector]) -> Text {
  points.map(point => "M {point.x.to_fixed(1)} {point.y.to_fixed(1)} v 0").join(" ")
}

fn tone(outcome: Outcome) -> Literal {
  match outcome {
    :sheds(_) => "hard"
    :puts_on(_) | :leaves => "happy"
    :stops => "soft"
  }
}

fn verdict(outcome: Outcome) -> Text {
  match outcome {
    :sheds(size) => "Knocks off shell {size}"
    :puts_on(size) => "Puts on shell {size}"
    :leaves => "Home!"
    :stops => "Stops here"
  }
}
