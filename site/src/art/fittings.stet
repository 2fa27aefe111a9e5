// What's at the back and the front of any room. She, the toys and the tags go between.
//
// `Scene` and `DrawnPlan` stack those differently. In play she may stop where a tag is, so she's
// drawn over the tags, and over the toys that they're on. In a plan she's at her start, which the
// tags keep clear of, so they simply go over her and all the toys.
import ../rules/blocks { Block }
import ../rules/game { Exit }
import ../rules/gate { Gate }
import ../rules/sizes { Layers }
import ./cabinet { Frame }
import ./cottage { Cottage }
import ./machinery { GateBack, GateFront }
import ./toys { ArchPosts }

// `layers` is how many she's wearing.
pub view Fittings(blocks: [Block], gates: [Gate], exit: Exit, layers: Layers, children: view()) {
  for i, block in blocks key i { <ArchPosts block={block}/> }
  for i, gate in gates key i { <GateBack gate={gate} number={i}/> }
  <Cottage exit={exit} is_open={layers == exit.wanted}/>
  children()
  <Frame/>
  for i, gate in gates key i { <GateFront gate={gate} number={i}/> }
}
