// A pointer that acts out a pull, for someone who hasn't played before.
import ../rules/geometry { Vector }

pub view Coach(doll: Vector) {
  <g class="coach" transform="translate({doll.x + 255.0} {doll.y - 330.0})">
    <circle class="anchor" r="18"/>
    <path class="stretch" d="M 0 0 L -70 110"/>
    <path class="pointer" d="M 0 0 v 40 l 10 -9 l 7 16 l 8 -4 l -7 -15 h 13 Z"/>
    <text class="lettering" y="-76">"Press anywhere,"</text>
    <text class="lettering" y="-38">"pull back, and let go"</text>
  </g>
}
