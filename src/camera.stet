// Chooses the part of the room that's in the picture. It rises and falls with the floor, and pans
// sideways only if the room is too long to fit.
import ./caption { Caption }
import ./clearance { dangle, overhang }
import ./geometry { Bounds, Point }
import ./jester { jester_bounds }
import ./plan { Plan, to_ticks }
import ./pose { animate }
import ./rhythm { at_usual_pace }
import ./track { Track, smoothed }
import ./view { share_behind, view_height, view_width }

// `corners` has the top left corner of the view on each tick.
pub data Camera { width: F64, height: F64, corners: List<Point> }

// These three are in statures.
const least_space = 0.02  // between the figure and the edge of the view
const least_wall = 0.4    // that shows beyond each end of the room
const least_wall_after_gap = 0.9

const share_above_floor = 0.78  // of the view's height
const glide_ms = 500            // how far ahead and behind the camera's path is averaged

pub fn Camera.following(plan: Plan) -> Camera {
  body = plan.scene.body
  stature = F64(body.stature())
  width = view_width(stature)
  height = view_height(stature)

  // The jester is posed again when it's drawn. Keeping the poses would take 40% more memory.
  figures = animate(plan).map(pose => jester_bounds(body, pose).grown(stature * least_space))
  lefts = left_edges(plan, figures, width)
  tops = top_edges(plan, figures, height)
  corners = List.filled_by(figures.size, tick => Point { x: lefts[tick], y: tops[tick] })
  Camera { width, height, corners }
}

// A room that fits is centered. In a longer one, the view follows the heels as far as the ends.
fn left_edges(plan: Plan, figures: [Bounds], width: F64) -> List<F64> {
  (left_end, right_end) = ends_to_show(plan, figures)
  slack = right_end - left_end - width
  if slack < 0.0 { return List.filled(figures.size, left_end + slack / 2.0) }

  follow(plan, heel => heel).map(x => (x - width * share_behind).clamp(left_end, left_end + slack))
}

// The wall shows on both sides of the room, and there's more where the figure or a gap's caption
// needs it.
fn ends_to_show(plan: Plan, figures: [Bounds]) -> (F64, F64) {
  scene = plan.scene
  stature = F64(scene.body.stature())
  length = F64(scene.room.length())
  wall = max(stature * least_wall, overhang(scene.body))
  var left_end = -wall, right_end = length + wall
  for figure in figures {
    left_end = min(left_end, figure.left)
    right_end = max(right_end, figure.right)
  }

  if plan.gap is some(gap) {
    caption_end = F64(gap.from) + Caption.of(scene, gap).end * scene.body.trim_scale()
    right_end = max(right_end, max(length + stature * least_wall_after_gap, caption_end))
  }

  (left_end, right_end)
}

fn top_edges(plan: Plan, figures: [Bounds], height: F64) -> List<F64> {
  // Very long arms hang below the floor, so the view then reaches further down.
  headroom = min(height * share_above_floor, height - dangle(plan.scene.body))
  floors = follow(plan, heel => plan.scene.room.ground[heel])

  // On steep stairs the glide can leave a hat or a foot behind, so the view gives way to it.
  List.filled_by(figures.size, tick => {
    (floors[tick] + headroom).clamp(figures[tick].top, figures[tick].bottom + height)
  })
}

// Glides through a measure of each foothold. Following the body would make the picture bob.
fn follow(plan: Plan, measure: fn(Int) -> Int) -> List<F64> {
  var track = Track(F64(measure(plan.scene.start)))
  for i, step in plan.steps {
    if i == 0 { track.keep_until(F64(step.lift_tick)) }
    track.add(F64(step.land_tick), F64(measure(step.support) + measure(step.to)) / 2.0)
  }

  path = track.sample(plan.tick_count(), share => share)
  at_usual_pace(plan, path, curve => smoothed(curve, to_ticks(glide_ms, plan.fps)))
}
