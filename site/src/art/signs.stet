// The numbers that a room shows, which neither a plate's tag nor the arc's words may cover.
import ../rules/blocks { Block }
import ../rules/game { Exit }
import ../rules/geometry { Rect }
import ./cottage
import ./toys

// Where the arches and the cottage show theirs, along with `others` that have to stay in view. Of
// two clear places that are equally near, this order settles which is taken.
pub fn sign_areas(blocks: [Block], exit: Exit, others: [Rect]) -> List<Rect> {
  blocks.filter_map(toys.sign_area) + others + [cottage.sign_area(exit)]
}
