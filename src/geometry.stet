// Points and angles for the animation. Here x points the way that the figure goes, and y points up.

pub data Point { x: F64, y: F64 }

pub fn Point.at(x: Int, y: Int) -> Point { Point { x: F64(x), y: F64(y) } }

pub fn Point.moved(self, dx: F64, dy: F64) -> Point { Point { x: @x + dx, y: @y + dy } }

pub fn Point.distance(self, other: Point) -> F64 { (other.x - @x).hypot(other.y - @y) }

pub fn Point.toward(self, other: Point, share: F64) -> Point {
  Point { x: mix(@x, other.x, share), y: mix(@y, other.y, share) }
}

// Moves by (dx, dy) along axes that are turned clockwise, which is how the figure leans forward.
pub fn Point.moved_turned(self, dx: F64, dy: F64, degrees: F64) -> Point {
  sin = degrees.to_radians().sin()
  cos = degrees.to_radians().cos()
  @moved(dx * cos + dy * sin, dy * cos - dx * sin)
}

// The far end of a limb that hangs from this point, swung forward by this angle.
pub fn Point.hanging(self, length: F64, degrees: F64) -> Point {
  @moved_turned(0.0, -length, -degrees)
}

// An upright rectangle around something.
pub data Bounds { left: F64, right: F64, bottom: F64, top: F64 }

pub fn Bounds.at(point: Point) -> Bounds {
  Bounds { left: point.x, right: point.x, bottom: point.y, top: point.y }
}

pub fn Bounds.grown(self, by: F64) -> Bounds {
  Bounds { left: @left - by, right: @right + by, bottom: @bottom - by, top: @top + by }
}

pub fn Bounds.include(edit self, center: Point, radius: F64) {
  @left = min(@left, center.x - radius)
  @right = max(@right, center.x + radius)
  @bottom = min(@bottom, center.y - radius)
  @top = max(@top, center.y + radius)
}

pub fn mix(from: F64, to: F64, share: F64) -> F64 { from + (to - from) * share }

// Goes from 0 to 1 as `share` does, but starts and ends at rest.
pub fn ease(share: F64) -> F64 { share * share * (3.0 - 2.0 * share) }

expect [0.0, 0.25, 0.5, 1.0].map(ease) == [0.0, 0.15625, 0.5, 1.0]
expect Point.at(0, 0).toward(Point.at(6, 8), 0.5).distance(Point.at(0, 0)) == 5.0
expect Point.at(1, 1).moved_turned(1.0, 2.0, 90.0).distance(Point.at(3, 0)) < 0.000001
