import ./readback { animation_of }
import ./samples { level }

fn drawn(plan: Plan) -> Text { draw_jester(plan, Film.of(plan)).xml() }

test "every moving part has a value for each frame" {
  plan = Plan(level(160), 24)
  svg = drawn(plan)
  part = each("left-leg", "right-leg", "left-arm", "right-arm", "left-shoe", "right-shoe")
  expect animation_of(svg, part).size == 91
  expect svg.count(`dur="3.791667s"`) == svg.count("<animate")
}

test "each shoe is drawn on its foothold from the frame that's listed" {
  marks = each("", `, "marks": [{"at": 49, "hold": 5}]`)
  plan = Plan(level(171, `"styles": [{"from": 0, "style": "tiptoe"}]` + marks), 24)
  svg = drawn(plan)
  expect plan.steps.map(step => step.to) == [49, 98, 147, 147]
  for step in plan.steps {
    balls = animation_of(svg, "{step.foot.name}-shoe")
    expect balls.find("{step.to + 15}.84 0") == step.listed_frame()
  }
}

test "each leg is drawn down to its own shoe, and the other side's hand leads" {
  plan = Plan(level(300), 24)
  svg = drawn(plan)
  frame = plan.steps[2].listed_frame()
  end_x = ["left-leg", "right-leg", "left-arm", "right-arm"].map(id => {
    animation_of(svg, id)[frame].split(' ').get(4)?.to_float() else panic("a limb has three joints")
  })

  expect F64(plan.steps[2].to) < end_x[0] < F64(plan.steps[2].to + 24)
  expect F64(plan.steps[1].to) < end_x[1] < F64(plan.steps[1].to + 24)
  expect end_x[3] > end_x[2]
}

test "the slowest and lowest scuff is drawn off the floor until its listed frame" {
  scene = level(
    9,
    `"body": {"leg": 5, "foot": 5}, "styles": [{"from": 0, "style": "trudge"}], "marks": [{"at": 2, "frame": 4000}]`,
  )
  plan = Plan(scene, 24)
  balls = animation_of(drawn(plan), "left-shoe")
  heights = balls.map(ball => ball.cut(' ').1?.to_float() else panic("a point has two numbers"))
  lift = plan.steps[0].lift_tick  // With no holds, each frame shows the tick of its own number.
  expect heights[lift + 1] < -0.001 and heights[3999] < heights[4000] - 0.001
}
