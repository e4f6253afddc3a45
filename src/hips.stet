// Carries the hips along between the feet, no higher than both legs can reach.
import ./feet { Shoe }
import ./geometry { Point, mix }
import ./plan { Plan, Step, to_ticks }
import ./rhythm { at_usual_pace, by_step, by_style, impact }
import ./style { Style }
import ./track { Track, smoothed, smoothed_below }

// - `extension`: how straight the legs are, where 1 would lock the knees.
// - `sag`: how far the hips sink after a landing, as a share of the leg.
// - `caution`: how far they stay over the planted foot while the other swings, from 0 to 1.
data Carriage { extension: F64, sag: F64, caution: F64 }

const straight = 0.995

table carriage(style: Style) -> Carriage {
  :stride => Carriage { extension: straight, sag: 0.01, caution: 0.15 }
  :trudge => Carriage { extension: 0.97, sag: 0.08, caution: 0.55 }
  :tiptoe => Carriage { extension: 0.9, sag: 0.08, caution: 0.65 }
}

// How far the hips may be ahead of an ankle or behind it, as a share of the leg. Twice this has to
// cover the longest step, and the roll of both shoes.
const max_overhang = 0.8

// Returns the position of the hips on every tick.
pub fn animate_hips(plan: Plan, left: [Shoe], right: [Shoe]) -> List<Point> {
  body = plan.scene.body
  leg = F64(body.leg)
  radius = to_ticks(80, plan.fps)
  extensions = by_style(plan, style => carriage(style).extension)
  sags = by_style(plan, style => carriage(style).sag)
  impacts = impact(plan)
  strains = by_step(plan, 0.0, step => strain(plan, step))

  var xs = at_usual_pace(plan, travel(plan), curve => smoothed(curve, radius))
  var limits = List<F64>()
  for tick, edit x in xs {
    a = left[tick].ankle(body)
    b = right[tick].ankle(body)
    x = x.clamp(max(a.x, b.x) - max_overhang * leg, min(a.x, b.x) + max_overhang * leg)
    length = leg * mix(extensions[tick], straight, strains[tick])
    sag = leg * sags[tick] * impacts[tick] * (1.0 - strains[tick])
    limits.push(min(top_of_leg(a, x, length), top_of_leg(b, x, length)) - sag)
  }

  // A change of pace can put a tick between two of the smoothed ones, and so above its limit.
  heights = at_usual_pace(plan, limits, curve => smoothed_below(curve, radius))
  List.filled_by(xs.size, tick => Point { x: xs[tick], y: min(heights[tick], limits[tick]) })
}

// How hard a step is, from 0 to 1, for its hurdle or for its length and slope. On a hard one the
// figure stands tall, midway between its feet. A crouch would put its back knee through the toy or
// the floor.
fn strain(plan: Plan, step: Step) -> F64 {
  ground = plan.scene.room.ground
  leg = F64(plan.scene.body.leg)
  hurdle = F64(plan.scene.hurdle(step.from, step.to)) / leg
  span = F64(step.to - step.support + 2 * (ground[step.to] - ground[step.support]).abs()) / leg
  max(hurdle / 0.25, (span - 0.85) / 0.3).clamp(0.0, 1.0)
}

// The height of a leg of this length, from this ankle, whose top is at `x`.
fn top_of_leg(ankle: Point, x: F64, length: F64) -> F64 {
  ankle.y + (length * length - (x - ankle.x).powi(2)).sqrt()
}

// Where the hips would like to be along the room, on every tick.
fn travel(plan: Plan) -> List<F64> {
  over_foot = F64(plan.scene.body.foot) * 0.35
  var track = Track(F64(plan.scene.start) + over_foot)
  for step in plan.steps {
    track.add(F64(step.lift_tick), between_feet(plan, step, step.from) + over_foot)
    track.add(F64(step.land_tick), between_feet(plan, step, step.to) + over_foot)
  }

  track.sample(plan.tick_count(), share => share)
}

// While both feet are down, the hips favor the one that bears the weight through the swing. On
// stairs, they also favor the lower one, whose leg has further to reach.
fn between_feet(plan: Plan, step: Step, other: Int) -> F64 {
  body = plan.scene.body
  ground = plan.scene.room.ground
  apart = F64(other - step.support)
  caution = carriage(step.style).caution * (1.0 - strain(plan, step))
    * min(apart.abs(), F64(step.style.natural_stride(body)))
  slope = F64(ground[step.support] - ground[other]) / F64(body.leg)
  F64(step.support) + (apart - caution.copysign(apart) + slope * apart * 0.5) / 2.0
}
