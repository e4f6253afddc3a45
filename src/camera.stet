// Chooses the part of the room that's in the picture. It rises and falls with the floor, and pans
// sideways only if the room is too long to fit.
import ./body { Body }
import ./caption { Caption }
import ./geometry { Point }
import ./jester { jester_bounds }
import ./plan { Plan, to_frames }
import ./pose { animate }
import ./rhythm { at_usual_pace }
import ./track { Track, smoothed }

// `corners` has the top left corner of the view on each frame.
pub data Camera { width: F64, height: F64, corners: List<Point> }

pub const picture_width = 1200
pub const picture_height = 540

const least_space = 0.02  // between the figure and the edge of the view, in statures

pub fn Camera.following(plan: Plan) -> Camera {
  scene = plan.scene
  stature = F64(scene.body.stature())
  height = stature * 1.8
  width = height * F64(picture_width) / F64(picture_height)

  // The jester is posed again when it's drawn. Keeping the poses would take 40% more memory.
  figures = animate(plan).map(pose => jester_bounds(scene.body, pose).grown(stature * least_space))

  // The wall shows on both sides of the room, and there's more where the figure or a gap's caption
  // needs it.
  wall = max(stature * 0.4, overhang(scene.body))
  var left_end = -wall, right_end = F64(scene.room.length()) + wall
  for figure in figures {
    left_end = min(left_end, figure.left)
    right_end = max(right_end, figure.right)
  }

  if plan.gap is some(gap) {
    caption_end = F64(gap.from) + Caption.of(scene, gap).end * scene.body.trim_scale()
    right_end = max(right_end, max(F64(scene.room.length()) + stature * 0.9, caption_end))
  }

  slack = right_end - left_end - width

  // Very long arms hang below the floor, so the view then reaches further down.
  dangle = F64(scene.body.arm) * 1.1 - F64(scene.body.leg + scene.body.torso) * 0.4
  headroom = min(height * 0.78, height - dangle)

  xs = follow(plan, heel => heel)
  floors = follow(plan, heel => scene.room.ground[heel])
  corners = List.filled_by(xs.size, frame => Point {
    x: if slack < 0.0 {
      left_end + slack / 2.0
    } else {
      (xs[frame] - width * 0.36).clamp(left_end, left_end + slack)
    },
    // On steep stairs the glide can leave a hat or a foot behind, so the view gives way to it.
    y: (floors[frame] + headroom).clamp(figures[frame].top, figures[frame].bottom + height),
  })

  Camera { width, height, corners }
}

// About how far past its hips a stooping figure can put a hand, its hat or its collar.
fn overhang(body: Body) -> F64 {
  torso = F64(body.torso)
  torso * 0.5 + max(max(F64(body.arm) * 0.9, F64(body.head) * 1.6), torso * 0.2)
}

// Glides through a measure of each foothold. Following the body would make the picture bob.
fn follow(plan: Plan, measure: fn(Int) -> Int) -> List<F64> {
  var track = Track(F64(measure(plan.scene.start)))
  for i, step in plan.steps {
    if i == 0 { track.hold(F64(step.lift_frame)) }
    track.add(F64(step.land_frame), F64(measure(step.support) + measure(step.to)) / 2.0)
  }

  path = track.sample(plan.frame_count(), share => share)
  at_usual_pace(plan, path, curve => smoothed(curve, to_frames(500, plan.fps)))
}
