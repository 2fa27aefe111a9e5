// A maker's plan, drawn as its room would start. It needs no game, since it may break the rules.
// `Scene` draws a room that's being played, and art/fittings says how the two differ.
import ../making/layouts { layout_of, switch_of }
import ../making/plan { Plan }
import ../rules/sizes { most_layers }
import ./fittings { Fittings }
import ./machinery { LooseSwitch }
import ./matryoshka { Figure }
import ./tags { Tags, tags_in }
import ./toys { Toy }

pub view DrawnPlan(plan: Plan) {
  layout = layout_of(plan)
  unwired = plan.pieces.filter(piece => not plan.is_wired(piece)).filter_map(switch_of)

  <Fittings blocks={layout.blocks} gates={layout.gates} exit={layout.exit} layers={most_layers}>
    <g transform="translate({layout.start.x} {layout.start.y})"><Figure size={most_layers}/></g>
    for i, block in layout.blocks key i { <Toy block={block}/> }
    <Tags tags={tags_in(layout, unwired: unwired)}/>
  </Fittings>
  for i, switch in unwired key i { <LooseSwitch switch={switch}/> }
}
