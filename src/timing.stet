// Hurries or slows the steps, so that each mark with a `frame` is landed on at that frame.
import ./marks { max_frames }
import ./plan { Step, min_swing_ticks }
import ./room { max_extent }
import ./scene { invalid }

const min_step_ticks = min_swing_ticks + 1  // Both feet are down for a tick before each swing.

// No step comes near this. It's there to show that the shares can't overflow.
pub const max_step_ticks = 20_000_000

pub spec fn are_usual(steps: [Step]) -> Bool {
  steps.size <= max_extent + 1 and every step in steps {
    5 <= step.usual_ticks <= max_step_ticks
      and 0 <= step.lift_tick <= step.land_tick <= step.lift_tick + step.usual_ticks
      and 0 <= step.earlier_holds <= max_extent * max_frames
  }
}

spec fn last_footfall(steps: [Step], count: Int, start: Int) -> Int {
  if 0 < count <= steps.size { steps[count - 1].land_tick } else { start }
}

// These are the first of the usual steps, changed only in their ticks. Each lifts after the one
// before has landed, and swings for at least four ticks.
spec fn is_retiming(steps: [Step], usual: [Step], start: Int) -> Bool {
  steps.size <= usual.size and every i, step in steps {
    step == Step { ..usual[i], lift_tick: step.lift_tick, land_tick: step.land_tick }
      and start <= last_footfall(steps, i, start) < step.lift_tick
      and step.land_tick - step.lift_tick >= 4
  }
}

pub spec fn are_on_time(steps: [Step]) -> Bool {
  every step in steps {
    if step.mark is some(mark) and mark.frame is some(frame) { step.landing_frame() == frame }
  }
}

// `usual` has the steps at their usual pace, which begin at the tick `opening`.
pub fn retime(usual: [Step], opening: Int) -> List<Step> {
  proved require are_usual(usual) and 0 <= opening <= max_frames
  claim if succeeds {
    result.size == usual.size
      and is_retiming(result, usual, opening)
      and are_on_time(result)
      and last_footfall(result, result.size, opening) <= max_frames + usual.size * max_step_ticks
  }

  claim if fails {
    any step in usual { step.mark is some(mark) and mark.frame is not none }
  }

  var steps = List<Step>(), start = opening
  for i, step in usual {
    // The steps up to the last mark with a frame are settled, and those since are waiting.
    invariant steps.size <= i and is_retiming(steps, usual, opening) and are_on_time(steps)
    invariant start == last_footfall(steps, steps.size, opening) and opening <= start <= max_frames
    invariant every k in steps.size..i { usual[k].mark?.frame is none }

    mark = step.mark else continue
    frame = mark.frame else continue
    run = usual[steps.size..i + 1]
    earliest_frame = start + fewest_ticks(run) + step.earlier_holds
    if frame < earliest_frame {
      fail invalid(
        "marks",
        mark.index,
        "frame {frame} is too early, and the earliest is {earliest_frame}",
      )
    }

    land_tick = frame - step.earlier_holds
    steps.append(fitted(run, start, land_tick - start))
    start = land_tick
  }

  for i in steps.size..usual.size {
    invariant steps.size == i and is_retiming(steps, usual, opening) and are_on_time(steps)
    invariant start == last_footfall(steps, i, opening)
    invariant opening <= start <= max_frames + i * max_step_ticks

    step = usual[i]
    steps.push(moved(step, start, start + step.usual_ticks))
    start += step.usual_ticks
  }

  steps
}

spec fn usual_total(run: [Step]) -> Int { run.sum(step => step.usual_ticks) }

// Whether every step's exact share of these ticks is at least five.
spec fn is_enough(ticks: Int, run: [Step]) -> Bool {
  every step in run { ticks * step.usual_ticks >= 5 * usual_total(run) }
}

fn usual_length(run: [Step]) -> Int {
  proved require are_usual(run)
  claim result == usual_total(run) and run.size <= result <= run.size * max_step_ticks

  run.sum(step => step.usual_ticks)
}

// The least time in which even the shortest of these steps has a share that's long enough.
fn fewest_ticks(run: [Step]) -> Int {
  proved require are_usual(run) and run.size > 0
  claim every ticks: Int { is_enough(ticks, run) == (ticks >= result) }
  claim 0 < result <= usual_total(run) <= run.size * max_step_ticks

  shortest = run.map(step => step.usual_ticks).min() else panic("a run has its mark's step")
  (min_step_ticks * usual_length(run)).ceil_div(shortest)
}

// Shares out the ticks after `start` in proportion to the usual lengths. Each footfall's time is
// rounded down from its exact value, so the roundings don't add up.
fn fitted(run: [Step], start: Int, ticks: Int) -> List<Step> {
  proved require are_usual(run) and run.size > 0 and is_enough(ticks, run)
  proved require 0 <= start <= max_frames and 0 <= ticks <= max_frames
  claim result.size == run.size and is_retiming(result, run, start)
  claim result[run.size - 1].land_tick == start + ticks

  total = usual_length(run)
  var steps = List<Step>(), passed = 0
  for i, step in run {
    invariant steps.size == i and is_retiming(steps, run, start)
    invariant passed == usual_total(run[..i]) and 0 <= passed <= total
    invariant last_footfall(steps, i, start) == start + ticks * passed / total

    from = start + ticks * passed / total
    passed += step.usual_ticks
    steps.push(moved(step, from, start + ticks * passed / total))
  }

  steps
}

// Puts a step between two footfalls. The pause keeps its share as far as it can.
fn moved(step: Step, from: Int, to: Int) -> Step {
  proved require are_usual([step]) and 0 <= from and 5 <= to - from <= max_step_ticks
  claim result == Step { ..step, lift_tick: result.lift_tick, land_tick: to }
  claim from < result.lift_tick <= to - 4

  usual_pause = step.usual_ticks - (step.land_tick - step.lift_tick)
  pause = ((to - from) * usual_pause / step.usual_ticks).clamp(1, to - from - min_swing_ticks)
  Step { ..step, lift_tick: from + pause, land_tick: to }
}
