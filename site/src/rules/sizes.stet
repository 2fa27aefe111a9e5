// The doll's five sizes. Size 1 is the solid baby in the middle, and sizes 2 to 5 are shells, so a
// doll's size is also the number of layers that she has.
pub const most_layers = 5

pub type Layers = Int where 1 <= it <= most_layers

// Everything that moves is a circle, as tall as the doll that's drawn in it.
pub table radius(size: Layers) -> F64 {
  1 => 16.0
  2 => 24.0
  3 => 32.0
  4 => 40.0
  5 => 48.0
}

// How fast the strongest toss sends her, in units a second.
pub table top_speed(size: Layers) -> F64 {
  1 => 1100.0
  2 => 1000.0
  3 => 910.0
  4 => 830.0
  5 => 770.0
}

// The share of her speed that she keeps when she bounces off wood.
pub table bounciness(size: Layers) -> F64 {
  1 => 0.42
  2 => 0.35
  3 => 0.29
  4 => 0.24
  5 => 0.2
}

// Each doll is smaller and livelier than the one round her.
pub proof fn smaller_is_livelier(inner: Layers, outer: Layers) {
  require inner < outer
  claim radius(inner) < radius(outer)
  claim top_speed(inner) > top_speed(outer) and bounciness(inner) > bounciness(outer)
}

// The height of a gap that lets this size through, and no larger one.
pub fn clearance(size: Layers) -> F64 { 2.0 * radius(size) + 9.0 }

pub proof fn gaps_fit_their_size(gap: Layers, size: Layers) {
  claim (2.0 * radius(size) < clearance(gap)) == (size <= gap)
}
