// Curves that follow the steps, with a value for each frame, for the body to move by.
import ./geometry { ease, mix }
import ./plan { Plan, Step, to_frames }
import ./style { Style, style_at }
import ./track { Blur, Track }

// A style's value, which changes gradually during the first step in a new style. Once the
// figure has stopped, it straightens up into the stride's posture.
pub fn by_style(plan: Plan, value: fn(Style) -> F64) -> List<F64> {
  opening = value(style_at(plan.scene.styles, plan.scene.start))
  walking = by_step(plan, opening, step => value(step.style))
  endings = ending(plan)
  List.filled_by(walking.size, frame => mix(walking[frame], value(:stride), endings[frame]))
}

const straightening_seconds = 0.7

// This is 0 until the last footfall, and then rises to 1.
pub fn ending(plan: Plan) -> List<F64> {
  var track = Track(0.0)
  track.hold(F64(plan.stop_frame()))
  track.add(F64(plan.stop_frame()) + straightening_seconds * F64(plan.fps), 1.0)
  track.sample(plan.frame_count(), ease)
}

// Moves from the opening value to each step's own, which it reaches as that step lands.
pub fn by_step(plan: Plan, opening: F64, value: fn(Step) -> F64) -> List<F64> {
  var track = Track(opening)
  for step in plan.steps { track.add(F64(step.land_frame), value(step)) }

  track.sample(plan.frame_count(), ease)
}

// This is 1 just after a landing, as the foot takes the weight. It's 0 as the feet pass each other,
// and at rest.
pub fn impact(plan: Plan) -> List<F64> {
  var track = Track(0.0)
  for i, step in plan.steps {
    track.add(step.frame_at(0.6), 0.0)

    // After a slowed step, the next may be so quick that the weight has to be taken sooner.
    peak = step.frame_at(1.15)
    track.add(min(peak, plan.steps.get(i + 1)?.frame_at(0.3) else peak), 1.0)
  }

  if plan.steps.last() is some(last) { track.add(last.frame_at(2.0), 0.0) }
  track.sample(plan.frame_count(), ease)
}

// Smooths over this long either way. A hurried step counts as taking its usual time, or the blur
// would span several steps, and whatever it smooths would fall behind the feet.
pub fn blur(plan: Plan, ms: Int) -> Blur {
  var from = plan.opening_frames(), gained = 0
  var times = List.filled_by(from, frame => frame)
  for step in plan.steps {
    frames = step.land_frame - from
    saved = max(step.usual_frames - frames, 0)
    for i in 0..frames { times.push(from + i + gained + saved * i / frames) }

    gained += saved
    from = step.land_frame
  }

  for frame in from..plan.frame_count() { times.push(frame + gained) }

  Blur { times, radius: to_frames(ms, plan.fps) }
}
