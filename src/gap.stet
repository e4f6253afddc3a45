// What stopped a figure that didn't get across.
import ./route { is_dead_end, is_step }
import ./scene { Scene }

pub table Reason | message: Str {
  too_far        | "too far to step"
  too_high       | "too high to step"
  too_deep       | "too far down to step"
  no_foothold    | "no foothold ahead"
}

// It runs from the figure's toes to the next foothold, or else to the end of the room. At a stair
// that's too tall, those are the same place.
pub data Gap { from: Int, to: Int, reason: Reason }

// The heel is at the scene's end. If it has none, the toes are at the room's.
pub spec fn is_across(scene: Scene, heel: Int) -> Bool {
  if scene.end is some(end) {
    heel == end
  } else {
    heel + scene.body.foot == scene.room.ground.size
  }
}

// The gap begins at the toes, short of the room's end. It ends at the first foothold beyond this
// heel, or at the room's end if there's none.
pub spec fn Gap.spans_from(self, scene: Scene, heel: Int) -> Bool {
  room = scene.room
  foot = scene.body.foot
  @from == heel + foot
    and @from < room.ground.size
    and @from <= @to
    and (every skipped in heel + 1..@to { not room.is_safe(skipped, skipped + foot) })
    and (@to == room.ground.size or room.is_safe(@to, @to + foot))
}

// What the animator is told is true of the step from this heel to the gap's far side.
pub spec fn Gap.has_true_reason(self, scene: Scene, heel: Int) -> Bool {
  room = scene.room
  leg = scene.body.leg
  near = room.ground.get(heel) else return false
  far = room.ground.get(@to) else return @reason is :no_foothold
  match @reason {
    :too_far => @to - heel + (far - near).abs() > leg * 6 / 5
    :too_deep => near - far > leg / 2
    :too_high => near - far <= leg / 2
      and not room.is_clear_above(min(near, far) + leg / 2, heel, @to + scene.body.foot)
    :no_foothold => false
  }
}

// `heel` is the end of a route that goes furthest. Returns none if the figure got across.
pub fn find_gap(scene: Scene, heel: Int) -> Gap? {
  proved require is_dead_end(scene, heel) and heel <= scene.finish()
  claim (result is none) == is_across(scene, heel)
  claim if result is some(gap) {
    gap.spans_from(scene, heel) and gap.has_true_reason(scene, heel)
  }

  if heel == scene.finish() { return none }

  room = scene.room
  toe = heel + scene.body.foot

  // No mark or end can rule out a step of one centimeter, so there's no foothold under the foot.
  prove not is_step(scene, heel, heel + 1)

  for next in toe..room.length() {
    if room.is_foothold(next, next + scene.body.foot) {
      return Gap { from: toe, to: next, reason: why_unreachable(scene, heel, next) }
    }
  }

  Gap { from: toe, to: room.length(), reason: :no_foothold }
}

fn why_unreachable(scene: Scene, from: Int, to: Int) -> Reason {
  rise = scene.room.ground[to] - scene.room.ground[from]
  if rise.abs() > scene.body.lift() {
    return if rise > 0 { :too_high } else { :too_deep }
  }

  if to - from + rise.abs() > scene.body.reach() { :too_far } else { :too_high }
}
