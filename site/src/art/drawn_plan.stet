// A maker's plan, drawn as its room would start. It needs no game, since it may break the rules.
import ../making/layouts { layout_of, switch_of }
import ../making/plan { Plan }
import ../rules/sizes { most_layers }
import ./cabinet { Frame }
import ./cottage { Cottage }
import ./machinery { GateBack, GateFront, LooseSwitch }
import ./matryoshka { Figure }
import ./tags { Tags, tags_in }
import ./toys { ArchPosts, Toy }

pub view DrawnPlan(plan: Plan) {
  layout = layout_of(plan)
  unwired = plan.pieces.filter(piece => not plan.is_wired(piece)).filter_map(switch_of)

  for i, block in layout.blocks key i { <ArchPosts block={block}/> }
  for i, gate in layout.gates key i { <GateBack gate={gate} number={i}/> }
  <Cottage exit={layout.exit} is_open={layout.exit.wanted == most_layers}/>
  <g transform="translate({layout.start.x} {layout.start.y})"><Figure size={most_layers}/></g>
  for i, block in layout.blocks key i { <Toy block={block}/> }
  <Tags tags={tags_in(layout, unwired: unwired)}/>
  <Frame/>
  for i, gate in layout.gates key i { <GateFront gate={gate} number={i}/> }
  for i, switch in unwired key i { <LooseSwitch switch={switch}/> }
}
