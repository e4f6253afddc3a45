// Hurries or slows the steps, so that each mark with a `frame` is landed on at that frame.
import ./marks { max_frames }
import ./plan { Step, min_swing_frames }
import ./room { max_extent }
import ./scene { invalid }

const min_step_frames = min_swing_frames + 1  // Both feet are down for a frame before each swing.

// No step comes near this. It's there to show that the shares can't overflow.
pub const max_step_frames = 20_000_000

pub spec fn are_usual(steps: [Step]) -> Bool {
  steps.size <= max_extent + 1 and every step in steps {
    5 <= step.usual_frames <= max_step_frames
      and 0 <= step.lift_frame <= step.land_frame <= step.lift_frame + step.usual_frames
      and 0 <= step.held <= max_extent * max_frames
  }
}

spec fn last_footfall(steps: [Step], count: Int, start: Int) -> Int {
  if 0 < count <= steps.size { steps[count - 1].land_frame } else { start }
}

// These are the first of the usual steps, changed only in their frames. Each lifts after the one
// before has landed, and swings for at least four frames.
spec fn is_retiming(steps: [Step], usual: [Step], start: Int) -> Bool {
  steps.size <= usual.size and every i, step in steps {
    step == Step { ..usual[i], lift_frame: step.lift_frame, land_frame: step.land_frame }
      and start <= last_footfall(steps, i, start) < step.lift_frame
      and step.land_frame - step.lift_frame >= 4
  }
}

pub spec fn are_on_time(steps: [Step]) -> Bool {
  every step in steps {
    if step.mark is some(mark) and mark.frame is some(frame) {
      step.land_frame + step.held == frame
    }
  }
}

// `usual` has the steps at their usual pace, which begin at the frame `opening`.
pub fn retime(usual: [Step], opening: Int) -> List<Step> {
  proved require are_usual(usual) and 0 <= opening <= max_frames
  claim if succeeds {
    result.size == usual.size
      and is_retiming(result, usual, opening)
      and are_on_time(result)
      and last_footfall(result, result.size, opening) <= max_frames + usual.size * max_step_frames
  }

  claim if fails {
    any step in usual { step.mark is some(mark) and mark.frame is not none }
  }

  var steps = List<Step>(), start = opening
  for i, step in usual {
    // The steps up to the last mark with a frame are settled, and those since are waiting.
    invariant steps.size <= i and is_retiming(steps, usual, opening) and are_on_time(steps)
    invariant start == last_footfall(steps, steps.size, opening) and opening <= start <= max_frames
    invariant every k in steps.size..i { usual[k].mark?.frame is none }

    mark = step.mark else continue
    frame = mark.frame else continue
    run = usual[steps.size..i + 1]
    earliest = start + fewest_frames(run) + step.held
    if frame < earliest {
      fail invalid(
        "marks",
        mark.index,
        "frame {frame} is too early, and the earliest is {earliest}",
      )
    }

    steps.append(fitted(run, start, frame - step.held - start))
    start = frame - step.held
  }

  for i in steps.size..usual.size {
    invariant steps.size == i and is_retiming(steps, usual, opening) and are_on_time(steps)
    invariant start == last_footfall(steps, i, opening)
    invariant opening <= start <= max_frames + i * max_step_frames

    step = usual[i]
    steps.push(moved(step, start, start + step.usual_frames))
    start += step.usual_frames
  }

  steps
}

spec fn usual_total(run: [Step]) -> Int { run.sum(step => step.usual_frames) }

// Whether every step's exact share of these frames is at least five.
spec fn is_enough(frames: Int, run: [Step]) -> Bool {
  every step in run { frames * step.usual_frames >= 5 * usual_total(run) }
}

fn usual_length(run: [Step]) -> Int {
  proved require are_usual(run)
  claim result == usual_total(run) and run.size <= result <= run.size * max_step_frames

  run.sum(step => step.usual_frames)
}

// The least time in which even the shortest of these steps has a share that's long enough.
fn fewest_frames(run: [Step]) -> Int {
  proved require are_usual(run) and run.size > 0
  claim every frames: Int { is_enough(frames, run) == (frames >= result) }
  claim 0 < result <= usual_total(run) <= run.size * max_step_frames

  shortest = run.map(step => step.usual_frames).min() else panic("a run has its mark's step")
  (min_step_frames * usual_length(run)).ceil_div(shortest)
}

// Shares out the frames after `start` in proportion to the usual lengths. Each footfall's time is
// rounded down from its exact value, so the roundings don't add up.
fn fitted(run: [Step], start: Int, frames: Int) -> List<Step> {
  proved require are_usual(run) and run.size > 0 and is_enough(frames, run)
  proved require 0 <= start <= max_frames and 0 <= frames <= max_frames
  claim result.size == run.size and is_retiming(result, run, start)
  claim result[run.size - 1].land_frame == start + frames

  total = usual_length(run)
  var steps = List<Step>(), passed = 0
  for i, step in run {
    invariant steps.size == i and is_retiming(steps, run, start)
    invariant passed == usual_total(run[..i]) and 0 <= passed <= total
    invariant last_footfall(steps, i, start) == start + frames * passed / total

    from = start + frames * passed / total
    passed += step.usual_frames
    steps.push(moved(step, from, start + frames * passed / total))
  }

  steps
}

// Puts a step between two footfalls. The pause keeps its share as far as it can.
fn moved(step: Step, from: Int, to: Int) -> Step {
  proved require are_usual([step]) and 0 <= from and 5 <= to - from <= max_step_frames
  claim result == Step { ..step, lift_frame: result.lift_frame, land_frame: to }
  claim from < result.lift_frame <= to - 4

  usual_pause = step.usual_frames - (step.land_frame - step.lift_frame)
  pause = ((to - from) * usual_pause / step.usual_frames).clamp(1, to - from - min_swing_frames)
  Step { ..step, lift_frame: from + pause, land_frame: to }
}
