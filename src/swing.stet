// The path of a foot through the air. It's a string pulled tight over whatever is in the way, with
// an arch added on top. Adding height can't bring the foot any closer to an obstacle.
import math { pi }
import ./geometry { Point }
import ./scene { Scene }

pub type Swing { corners: List<Point>, length: F64, arch: F64, least_air: F64 }

// A slowed foot nears the floor so gradually that it would be drawn there before it lands. So it's
// kept this share of a leg above its string, which is just under the least at any usual pace.
const least_air_share = 0.00025

// `from` and `to` are footholds. `lift` is how high the foot would rise over a clear floor.
pub fn Swing.new(scene: Scene, from: Int, to: Int, lift: F64) -> Swing {
  require from < to

  room = scene.room
  foot = scene.body.foot
  var corners: List<Point> = [Point.at(from, room.ground[from])]
  for heel in from..=to {
    // Looking one cell further each way also covers the heel's positions between whole numbers.
    top = room.highest(max(heel - 1, from), min(heel + 1, to) + foot)
    pull_tight(edit corners, Point.at(heel, top))
  }

  pull_tight(edit corners, Point.at(to, room.ground[to]))

  // A foot that's already high, to pass over a toy, only needs a little air beneath it.
  air = if corners.size > 2 { F64(scene.body.leg) * 0.06 } else { 0.0 }
  Swing {
    corners,
    length: List.filled_by(corners.size - 1, i => corners[i].distance(corners[i + 1])).sum(),
    arch: max(lift - F64(scene.hurdle(from, to)), air),
    least_air: F64(scene.body.leg) * least_air_share,
  }
}

// Adds the next point to an upper convex hull, and drops the corners that no longer touch it.
fn pull_tight(edit corners: List<Point>, next: Point) {
  while corners.size >= 2 {
    a = corners[corners.size - 2]
    b = corners[corners.size - 1]
    turns_down = (b.x - a.x) * (next.y - b.y) < (b.y - a.y) * (next.x - b.x)
    if turns_down { break }
    _ = corners.pop()
  }

  corners.push(next)
}

// Where the back of the sole is, once the foot has covered this share of its path.
pub fn Swing.heel_at(self, share: F64) -> Point {
  air = @arch * (pi * share).sin()
  @on_string(share * @length).moved(0.0, if 0.0 < share < 1.0 { max(air, @least_air) } else { air })
}

fn Swing.on_string(self, distance: F64) -> Point {
  var left = distance
  for i in 1..@corners.size {
    side = @corners[i - 1].distance(@corners[i])
    if left < side { return @corners[i - 1].toward(@corners[i], left / side) }
    left -= side
  }

  @corners[@corners.size - 1]
}
