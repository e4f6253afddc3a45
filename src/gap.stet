// What stopped a figure that didn't get across.
import ./scene { Scene }

pub table Reason | message: Str {
  too_far        | "too far to step"
  too_high       | "too high to step"
  too_deep       | "too far down to step"
  no_foothold    | "no foothold ahead"
}

// It runs from the figure's toes to the next foothold, or else to the end of the room. At a stair
// that's too tall, those are the same place.
pub data Gap { from: Int, to: Int, reason: Reason }

// `heel` is the end of a route that goes furthest. Returns none if the toes reach the room's end.
pub fn find_gap(scene: Scene, heel: Int) -> Gap? {
  claim (result is none) == (heel + scene.body.foot == scene.room.length())
  claim if result is some(gap) { gap.from == heel + scene.body.foot }

  room = scene.room
  toe = heel + scene.body.foot
  if toe == room.length() { return none }

  for next in toe..room.length() {
    if room.is_foothold(next, next + scene.body.foot) {
      return Gap { from: toe, to: next, reason: why_unreachable(scene, heel, next) }
    }
  }

  Gap { from: toe, to: room.length(), reason: :no_foothold }
}

fn why_unreachable(scene: Scene, from: Int, to: Int) -> Reason {
  rise = scene.room.ground[to] - scene.room.ground[from]
  if rise.abs() > scene.body.lift() {
    return if rise > 0 { :too_high } else { :too_deep }
  }

  if to - from + rise.abs() > scene.body.reach() { :too_far } else { :too_high }
}
