// The pieces that can be added, each drawn as it is in a room.
import ../art/machinery { Grille, LooseSwitch }
import ../art/toys { ArchPosts, Toy }
import ../building
import ../making/arranging { can_add, new_pieces }
import ../making/footprint { ceiling, footprint }
import ../making/layouts { block_of, switch_of }
import ../making/piece { Piece }
import ../making/plan { Plan, fixed_pieces, most_pieces }
import ../rooms/kit

// Only the foot of an arch or a gate is shown.
const tallest_sample = 180

pub view Palette(plan: Plan) {
  <section aria-label="Add a piece">
    <h3>"Add a piece" <small>" {plan.pieces.size - fixed_pieces} of {most_pieces}"</small></h3>
    for i, piece in new_pieces key i {
      <button
        aria-label="Add {piece.name().lower_ascii()}"
        disabled={not can_add(plan, piece.kind)}
        on.click={building.add(piece)}
      >
        <Sample piece={piece}/>
        {piece.name()}
      </button>
    }
  </section>
}

view Sample(piece: Piece) {
  area = footprint(piece)
  height = min(area.height(), tallest_sample) + 24
  top = ceiling - area.bottom - height + 12

  <svg viewBox="{area.left - 8} {top} {area.width() + 16} {height}" aria-hidden="true">
    if piece.kind == :gate {
      <g style.--circuit="#55dcd2"><Grille area={kit.gate(0.0, []).doorway}/></g>
    }
    if block_of(piece) is some(block) {
      <ArchPosts block={block}/>
      <Toy block={block}/>
    }
    if switch_of(piece) is some(switch) { <LooseSwitch switch={switch}/> }
  </svg>
}
