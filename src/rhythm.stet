// Curves that follow the steps, with a value for each tick, for the body to move by.
import ./geometry { ease, mix }
import ./plan { Plan, Step }
import ./style { Style, style_at }
import ./track { Track }

// A style's value, which changes gradually during the first step in a new style. Once the
// figure has stopped, it straightens up into the stride's posture.
pub fn by_style(plan: Plan, value: fn(Style) -> F64) -> List<F64> {
  opening = value(style_at(plan.scene.styles, plan.scene.start))
  walking = by_step(plan, opening, step => value(step.style))
  endings = ending(plan)
  List.filled_by(walking.size, tick => mix(walking[tick], value(:stride), endings[tick]))
}

const straightening_seconds = 0.7

// This is 0 until the last footfall, and then rises to 1.
pub fn ending(plan: Plan) -> List<F64> {
  var track = Track(0.0)
  track.keep_until(F64(plan.stop_tick()))
  track.add(F64(plan.stop_tick()) + straightening_seconds * F64(plan.fps), 1.0)
  track.sample(plan.tick_count(), ease)
}

// Moves from the opening value to each step's own, which it reaches as that step lands.
pub fn by_step(plan: Plan, opening: F64, value: fn(Step) -> F64) -> List<F64> {
  var track = Track(opening)
  for step in plan.steps { track.add(F64(step.land_tick), value(step)) }

  track.sample(plan.tick_count(), ease)
}

// This is 1 just after a landing, as the foot takes the weight. It's 0 as the feet pass each other,
// and at rest.
pub fn impact(plan: Plan) -> List<F64> {
  var track = Track(0.0)
  for i, step in plan.steps {
    track.add(step.tick_at(0.6), 0.0)

    // After a slowed step, the next may be so quick that the weight has to be taken sooner.
    peak = step.tick_at(1.15)
    track.add(min(peak, plan.steps.get(i + 1)?.tick_at(0.3) else peak), 1.0)
  }

  if plan.steps.last() is some(last) { track.add(last.tick_at(2.0), 0.0) }
  track.sample(plan.tick_count(), ease)
}

// Smooths a curve as it would be at the usual pace, and then hurries or slows it with the steps.
// Smoothing over a fixed time would span several hurried steps, and fall out of time with the feet.
pub fn at_usual_pace(plan: Plan, values: [F64], smooth: fn([F64]) -> List<F64>) -> List<F64> {
  var actual: List<Int> = [plan.opening_ticks()], usual: List<Int> = [plan.opening_ticks()]
  for i, step in plan.steps {
    actual.push(step.land_tick - (plan.steps.get(i - 1)?.land_tick else plan.opening_ticks()))
    usual.push(step.usual_ticks)
  }

  actual.push(plan.tick_count() - plan.stop_tick())
  usual.push(plan.tick_count() - plan.stop_tick())
  stretched(smooth(stretched(values, actual, usual)), usual, actual)
}

// Changes the length of each part of a curve but the last. A part that keeps its length is copied.
fn stretched(values: [F64], lengths: [Int], new_lengths: [Int]) -> List<F64> {
  var curve = List<F64>(), start = 0
  for part, ticks in new_lengths {
    for tick in 0..ticks {
      at = start + tick * lengths[part] / ticks
      past = tick * lengths[part] % ticks
      curve.push(
        if past == 0 { values[at] } else { mix(values[at], values[at + 1], F64(past) / F64(ticks)) }
      )
    }

    start += lengths[part]
  }

  curve
}

expect stretched([0.0, 4.0, 5.0, 6.0, 7.0, 9.0], [1, 4, 1], [2, 2, 1]) == [0.0, 2.0, 4.0, 6.0, 9.0]
