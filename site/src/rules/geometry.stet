// Points and rectangles, in the picture's units, with y pointing down.
import vectors { Vec2 }

pub type Vector = Vec2<F64>

pub fn vector(x: F64, y: F64) -> Vector { Vec2 { x, y } }

pub data Rect { left: F64, top: F64, width: F64, height: F64 }

// The square that a circle just fits in.
pub fn Rect.around(center: Vector, radius: F64) -> Rect {
  Rect {
    left: center.x - radius,
    top: center.y - radius,
    width: 2.0 * radius,
    height: 2.0 * radius,
  }
}

pub fn Rect.grown_by(self, edge: F64) -> Rect {
  Rect {
    left: @left - edge,
    top: @top - edge,
    width: @width + 2.0 * edge,
    height: @height + 2.0 * edge,
  }
}

pub fn Rect.right(self) -> F64 { @left + @width }
pub fn Rect.bottom(self) -> F64 { @top + @height }
pub fn Rect.middle(self) -> F64 { @left + @width / 2.0 }

pub fn Rect.has(self, point: Vector) -> Bool {
  claim result == (@left <= point.x <= @left + @width and @top <= point.y <= @top + @height)

  @left <= point.x <= @right() and @top <= point.y <= @bottom()
}

// Two that touch aren't apart, so that what's drawn in them has a gap between. A maker's pieces may
// touch, so they go by `Footprint.overlaps` instead.
pub fn Rect.is_apart_from(self, other: Rect) -> Bool {
  @right() < other.left or other.right() < @left or @bottom() < other.top or other.bottom() < @top
}

// The way from the rectangle's nearest point to `point`, which is zero for a point inside it.
pub fn Rect.offset_of(self, point: Vector) -> Vector {
  point - vector(min(max(point.x, @left), @right()), min(max(point.y, @top), @bottom()))
}

pub fn Rect.is_clear_of(self, center: Vector, radius: F64) -> Bool {
  spec nearest =
    vector(min(max(center.x, @left), @left + @width), min(max(center.y, @top), @top + @height))
  claim result == ((center - nearest).length_squared() >= radius * radius)

  @offset_of(center).length_squared() >= radius * radius
}
