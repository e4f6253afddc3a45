import ./samples { Build, Cues, Pieces, level, planned }

test "a walk of two strides ends with the feet together" {
  plan = Plan(level(160), 24)
  expect plan.steps == [
    Step {
      foot: :left,
      style: :stride,
      from: 0,
      support: 0,
      to: 68,
      lift_tick: 14,
      land_tick: 24,
      usual_ticks: 12,
    },
    Step {
      foot: :right,
      style: :stride,
      from: 0,
      support: 68,
      to: 136,
      lift_tick: 26,
      land_tick: 36,
      usual_ticks: 12,
    },
    Step {
      foot: :left,
      style: :stride,
      from: 68,
      support: 136,
      to: 136,
      lift_tick: 38,
      land_tick: 48,
      usual_ticks: 12,
    },
  ]
  expect plan.tick_count() == 91 and plan.gap is none
}

test "a foot is in the air only between its lift and its landing" {
  plan = Plan(level(160), 24)
  expect plan.placement(:left, 14) == :planted(0)
  expect plan.placement(:left, each(15..24)) == :swinging(plan.steps[0])
  expect plan.placement(:left, each(24, 30, 38)) == :planted(68)
  expect plan.placement(:right, each(0, 26)) == :planted(0)
  expect plan.placement(:right, each(36, 90)) == :planted(136)
}

test "a figure with nowhere to go stands still" {
  plan = Plan(level(200, `"forbidden": [{"from": 24, "to": 200}]`), 24)
  expect plan.steps.is_empty() and plan.gap is not none
  expect plan.placement(each(Foot.all), 20) == :planted(0)
}

test "a step over a toy takes longer" {
  scene = level(160, `"forbidden": [{"from": 40, "to": 50, "height": 40}]`)
  expect swing_ms(scene, :stride, 0, 68) == 630
  expect swing_ms(scene, :stride, 68, 136) == 420
}

test "a foot is always down, and only moves through the air" (
  pieces: Pieces,
  build: Build?,
  cues: Cues,
  fps: FrameRate,
) {
  plan = planned(pieces, build, cues, fps)
  for tick in 1..plan.tick_count() {
    expect Foot.all.any(foot => plan.placement(foot, tick) is :planted(_))
    for foot in Foot.all {
      if plan.placement(foot, tick - 1) is :planted(was)
          and plan.placement(foot, tick) is :planted(now) {
        expect now == was
      }
    }
  }
}
