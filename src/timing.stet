// Hurries or slows the steps, so that each mark with a `frame` is landed on at that frame.
import ./plan { Step, min_swing_frames }
import ./scene { invalid }

const min_step_frames = min_swing_frames + 1  // Both feet are down for a frame before each swing.

// `usual` has the steps at their usual pace, which begin at the frame `opening`.
pub fn retime(usual: [Step], opening: Int) -> List<Step> {
  var steps = List<Step>(), start = opening
  for i, step in usual {
    mark = step.mark else continue
    frame = mark.frame else continue
    run = usual[steps.size..i + 1]
    earliest = start + fewest_frames(run) + step.held
    if frame < earliest {
      fail invalid(
        "marks",
        mark.index,
        "frame {frame} is too early, and the earliest is {earliest}",
      )
    }

    steps.append(fitted(run, start, frame - step.held - start))
    start = frame - step.held
  }

  for step in usual[steps.size..] {
    steps.push(moved(step, start, start + step.usual_frames))
    start += step.usual_frames
  }

  steps
}

fn usual_length(run: [Step]) -> Int { run.sum(step => step.usual_frames) }

// The least time in which even the shortest of these steps has a share that's long enough.
fn fewest_frames(run: [Step]) -> Int {
  shortest = run.map(step => step.usual_frames).min() else panic("a run has its mark's step")
  (min_step_frames * usual_length(run)).ceil_div(shortest)
}

// Shares out the frames after `start` in proportion to the usual lengths. Each footfall's time is
// rounded down from its exact value, so the roundings don't add up.
fn fitted(run: [Step], start: Int, frames: Int) -> List<Step> {
  total = usual_length(run)
  var steps = List<Step>(), passed = 0
  for step in run {
    from = start + frames * passed / total
    passed += step.usual_frames
    steps.push(moved(step, from, start + frames * passed / total))
  }

  steps
}

// Puts a step between two footfalls. The pause keeps its share as far as it can.
fn moved(step: Step, from: Int, to: Int) -> Step {
  usual_pause = step.usual_frames - (step.land_frame - step.lift_frame)
  pause = ((to - from) * usual_pause / step.usual_frames).clamp(1, to - from - min_swing_frames)
  Step { ..step, lift_frame: from + pause, land_frame: to }
}
