import ./plan { FrameRate }
import ./samples { Build, Cues, Pieces, all_in, is_solid, level, planned }
import ./scene_file { parse }

fn Shoe.heel(self, body: Body) -> Point {
  @ball.moved_turned(-F64(body.foot) * ball_share, 0.0, @pitch)
}

fn Shoe.toe(self, body: Body) -> Point {
  @ball.moved_turned(F64(body.foot) * (1.0 - ball_share), 0.0, min(@pitch, 0.0))
}

test "a stride lands on the heel, goes flat and leaves from the toes" {
  plan = Plan(all_in(:stride), 24)
  shoes = animate_shoe(plan, :left)
  landing = shoes[plan.steps[2].land_tick]
  expect landing.heel(Body {}).distance(Point.at(plan.steps[2].to, 0)) < 0.001
  expect landing.toe(Body {}).y > 5.0
  expect shoes[plan.steps[3].lift_tick + 3].pitch == 0.0
  leaving = shoes[plan.steps[4].lift_tick]
  expect leaving.heel(Body {}).y > 5.0 and leaving.toe(Body {}).y == 0.0
}

test "on tiptoe, the heel never comes down" {
  plan = Plan(all_in(:tiptoe), 24)
  shoes = animate_shoe(plan, each(Foot.all))
  expect shoes[plan.steps[1].lift_tick..].all(shoe => shoe.heel(Body {}).y > 5.0)
}

test "a trudge scuffs along, and a tiptoe steps high" {
  highest = [Style.trudge, Style.stride, Style.tiptoe].map(style => {
    animate_shoe(Plan(all_in(style), 24), :left).map(shoe => shoe.ball.y).max() else 0.0
  })

  expect highest[0] < 4.0 < highest[1] < 20.0 < highest[2]
}

test "a sole is never inside anything" (pieces: Pieces, build: Build?, cues: Cues, fps: FrameRate) {
  plan = planned(pieces, build, cues, fps)
  body = plan.scene.body
  for foot in Foot.all {
    for shoe in animate_shoe(plan, foot) {
      for end in [shoe.heel(body), shoe.toe(body)] {
        for share in [0.0, 0.25, 0.5, 0.75, 1.0] {
          point = shoe.ball.toward(end, share)
          expect not is_solid(plan.scene.room, point.x, point.y)
        }
      }
    }
  }
}

test "a heel that lands against a toy doesn't tip the ankle back into it" {
  scene =
    level(300, `"forbidden": [{"from": 24, "to": 96, "height": 40}, {"from": 120, "to": 150}]`)
  plan = Plan(scene, each(24, 120))
  expect plan.steps[0].to == 96
  for shoe in animate_shoe(plan, :left) {
    back_of_ankle = shoe.heel(scene.body).moved_turned(0.0, ankle_height(scene.body), shoe.pitch)
    expect not is_solid(scene.room, back_of_ankle.x, back_of_ankle.y)
  }
}

test "a foot comes down on its land_tick, and then doesn't slide" (
  pieces: Pieces,
  build: Build?,
  cues: Cues,
  fps: FrameRate,
) {
  plan = planned(pieces, build, cues, fps)
  body = plan.scene.body
  for foot in Foot.all {
    shoes = animate_shoe(plan, foot)
    expect shoes.size == plan.tick_count()
    for i, step in plan.steps {
      if step.foot != foot { continue }
      heel = Point.at(step.to, plan.scene.room.ground[step.to])
      toe = heel.moved(F64(body.foot), 0.0)
      last_down = plan.steps.get(i + 2)?.lift_tick else (shoes.size - 1)
      for tick in step.land_tick - 1..=last_down {
        shoe = shoes[tick]
        is_down = min(shoe.heel(body).distance(heel), shoe.toe(body).distance(toe)) < 0.000001
        expect is_down == (tick >= step.land_tick)
      }
    }
  }
}

test "on steep stairs, a tiptoe doesn't add its high step to the stair's" {
  height = each(-160, 160)
  scene = parse("""
    \{"floor": [\{"to": 100}, \{"to": 260, "height": {height}, "steps": 4}], "styles": [\{"from": 0, "style": "sneak"}]}
    """)
  plan = Plan(scene, 24)
  right = animate_shoe(plan, :right)
  for tick, left in animate_shoe(plan, :left) {
    expect (left.ball.y - right[tick].ball.y).abs() < 46.0
  }
}
