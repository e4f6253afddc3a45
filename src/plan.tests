import ./samples { Build, Cues, Pieces, level, planned }

test "a walk of two strides ends with the feet together" {
  plan = Plan(level(160), 24)
  expect plan.steps == [
    Step {
      foot: :left,
      style: :stride,
      from: 0,
      support: 0,
      to: 68,
      lift_tick: 14,
      land_tick: 24,
      usual_ticks: 12,
    },
    Step {
      foot: :right,
      style: :stride,
      from: 0,
      support: 68,
      to: 136,
      lift_tick: 26,
      land_tick: 36,
      usual_ticks: 12,
    },
    Step {
      foot: :left,
      style: :stride,
      from: 68,
      support: 136,
      to: 136,
      lift_tick: 38,
      land_tick: 48,
      usual_ticks: 12,
    },
  ]
  expect plan.tick_count() == 91 and plan.gap is none
}

test "a foot is in the air only between its lift and its landing" {
  plan = Plan(level(160), 24)
  expect plan.placement(:left, 14) == :planted(0)
  expect plan.placement(:left, each(15..24)) == :swinging(plan.steps[0])
  expect plan.placement(:left, each(24, 30, 38)) == :planted(68)
  expect plan.placement(:right, each(0, 26)) == :planted(0)
  expect plan.placement(:right, each(36, 90)) == :planted(136)
}

test "a figure with nowhere to go stands still" {
  plan = Plan(level(200, `"forbidden": [{"from": 24, "to": 200}]`), 24)
  expect plan.steps.is_empty() and plan.gap is not none
  expect plan.placement(each(Foot.all), 20) == :planted(0)
}

test "a step over a toy takes longer" {
  scene = level(160, `"forbidden": [{"from": 40, "to": 50, "height": 40}]`)
  expect swing_ms(scene, :stride, 0, 68) == 630
  expect swing_ms(scene, :stride, 68, 136) == 420
}

test "a foot is always down, and only moves through the air" (
  pieces: Pieces,
  build: Build?,
  cues: Cues,
  fps: FrameRate,
) {
  plan = planned(pieces, build, cues, fps)
  for tick in 1..plan.tick_count() {
    expect Foot.all.any(foot => plan.placement(foot, tick) is :planted(_))
    for foot in Foot.all {
      if plan.placement(foot, tick - 1) is :planted(was)
          and plan.placement(foot, tick) is :planted(now) {
        expect now == was
      }
    }
  }
}

// The frame whose drawing is shown on twos, on each frame from `first` up to `end`.
fn Plan.drawings(self, first: Size, end: Size) -> List<Int> {
  List.filled_by(end - first, i => @on_twos(first + i))
}

test "on twos, the pairs start again at each footfall" {
  plan = Plan(level(160, `"marks": [{"at": 68, "frame": 17}, {"at": 136, "frame": 22}]`), 24)
  expect plan.drawings(0, 4) == [0, 0, 2, 2]
  expect plan.drawings(14, 26) == [14, 14, 16, 17, 17, 19, 19, 21, 22, 22, 24, 24]
}

test "on twos, a figure with nowhere to go is drawn on the even frames" {
  plan = Plan(level(200, `"end": 0`), 1)
  expect plan.drawings(0, plan.frame_count()) == [0, 0, 2]
}

test "on twos, a hold takes up an odd frame, so that no drawing is seen for just one" {
  (hold, next, shown) = each(
    (1, 26, [18, 18, 19, 19, 21, 21, 23, 23, 25]),
    (2, 26, [18, 18, 18, 18, 20, 20, 22, 22, 24]),
    (1, 25, [18, 18, 18, 20, 20, 22, 22, 24, 24]),
    (2, 27, [18, 18, 18, 19, 19, 21, 21, 23, 23]),
  )
  marks = "\{\"at\": 68, \"frame\": 18, \"hold\": {hold}}, \{\"at\": 136, \"frame\": {next}}"
  plan = Plan(level(160, "\"marks\": [{marks}]"), 24)
  expect plan.drawings(18, 27).map(frame => plan.tick_shown(frame)) == shown[..]
}
