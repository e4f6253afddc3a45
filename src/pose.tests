import ./plan { FrameRate }
import ./samples { Build, Cues, Pieces, all_in, is_solid, level, planned }
import ./scene_file { parse }

fn spans(from: Point, to: Point, limb: Int) -> Bool {
  (from.distance(to) - F64(limb) / 2.0).abs() < 0.001
}

test "no limb stretches or shrinks" (pieces: Pieces, build: Build?, cues: Cues, fps: FrameRate) {
  plan = planned(pieces, build, cues, fps)
  body = plan.scene.body
  for pose in animate(plan) {
    for leg in [pose.left_leg, pose.right_leg] {
      expect spans(pose.hip, leg.knee, body.leg) and spans(leg.knee, leg.ankle, body.leg)
    }

    for arm in [pose.left_arm, pose.right_arm] {
      expect spans(pose.shoulder, arm.elbow, body.arm) and spans(arm.elbow, arm.hand, body.arm)
    }
  }
}

test "whichever foot is ahead, the other side's arm is ahead" (
  pieces: Pieces,
  build: Build?,
  cues: Cues,
) {
  for pose in animate(planned(pieces, build, cues, 24)) {
    left_foot_lead = pose.left_leg.shoe.ball.x - pose.right_leg.shoe.ball.x
    if left_foot_lead.abs() < 0.001 { continue }
    expect (pose.right_arm.elbow.x - pose.left_arm.elbow.x) * left_foot_lead > 0.0
    expect (pose.right_arm.hand.x - pose.left_arm.hand.x) * left_foot_lead > 0.0
  }
}

test "a knee bends forward" {
  for pose in animate(Plan(all_in(each(Style.all)), 24)) {
    expect pose.left_leg.knee.x > (pose.hip.x + pose.left_leg.ankle.x) / 2.0
  }
}

// The poses up to the last footfall.
fn walking(style: Style) -> List<Pose> {
  plan = Plan(all_in(style), 24)
  copy animate(plan)[..plan.stop_tick() + 1]
}

test "the figure ends upright, and grins only if it got across" {
  (members, smile) = each((`"start": 0`, 1.0), (`"forbidden": [{"from": 24, "to": 300}]`, -1.0))
  scene = level(300, members + `, "styles": [{"from": 0, "style": "trudge"}]`)
  last = animate(Plan(scene, each(1, 24))).last() else panic("there's always a tick")
  expect last.lean.abs() < 5.0 and last.smile == smile
}

test "a stride is upright, a trudge stoops, and a tiptoe holds its hands up" {
  stride = walking(:stride)
  trudge = walking(:trudge)
  tiptoe = walking(:tiptoe)
  expect stride.all(pose => pose.lean.abs() < 5.0)
  expect trudge.all(pose => pose.lean > 15.0 and pose.left_arm.hand.y < pose.hip.y)
  expect tiptoe.all(pose => pose.left_arm.hand.y > pose.hip.y)
}

test "the shins clear a toy that has open floor around it" {
  style = each(Style.all).name
  from = 200 + 8 * each(0..5)
  scene = level(
    500,
    "\"forbidden\": [\{\"from\": {from}, \"to\": {from + 25}, \"height\": 30}], \"styles\": [\{\"from\": 0, \"style\": \"{style}\"}]",
  )
  for pose in animate(Plan(scene, 24)) {
    for leg in [pose.left_leg, pose.right_leg] {
      for tenth in 0..=10 {
        point = leg.ankle.toward(leg.knee, F64(tenth) / 10.0)
        expect not is_solid(scene.room, point.x, point.y)
      }
    }
  }
}

test "a knee stays out of the floor on the longest step up or down" {
  style = each(Style.all).name
  height = each(-40, -30, -20, -10, 0, 20, 40)
  edge = 96 - height.abs()
  scene = parse("""
    \{
      "floor": [\{"to": {edge}}, \{"to": 400, "height": {height}}],
      "forbidden": [\{"from": 24, "to": {edge}}],
      "styles": [\{"from": 0, "style": "{style}"}]
    }
    """)
  plan = Plan(scene, 24)
  expect plan.steps[0].to == edge
  for pose in animate(plan) {
    for leg in [pose.left_leg, pose.right_leg] {
      expect not is_solid(scene.room, leg.knee.x, leg.knee.y)
    }
  }
}
