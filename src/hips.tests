import ./feet { animate_shoe }
import ./plan { FrameRate }
import ./samples { Build, Cues, Pieces, all_in, dash, level, planned }
import ./scene_file { parse }

fn hips_of(plan: Plan) -> List<Point> {
  animate_hips(plan, animate_shoe(plan, :left), animate_shoe(plan, :right))
}

fn legs_always_reach(plan: Plan) -> Bool {
  body = plan.scene.body
  hips = hips_of(plan)
  [animate_shoe(plan, :left), animate_shoe(plan, :right)].all(shoes => {
    List
      .filled_by(hips.size, tick => hips[tick].distance(shoes[tick].ankle(body)))
      .all(distance => distance <= F64(body.leg))
  })
}

test "the hips rise as the feet pass, and dip as a foot lands" {
  plan = Plan(all_in(each(Style.all)), 24)
  hips = hips_of(plan)
  step = plan.steps[3]
  expect hips[(step.lift_tick + step.land_tick) / 2].y > hips[step.land_tick + 1].y + 2.0
}

test "the hips never go backward over a clear floor" {
  hips = hips_of(Plan(all_in(each(Style.all)), 24))
  for tick in 1..hips.size { expect hips[tick].x >= hips[tick - 1].x - 0.000001 }
}

test "the legs reach both ankles" (pieces: Pieces, build: Build?, cues: Cues, fps: FrameRate) {
  expect legs_always_reach(planned(pieces, build, cues, fps))
}

test "the legs reach on steps that are as long and as steep as can be" {
  style = each(Style.all).name
  (height, foot) =
    each((0, 5), (0, 24), (0, 90), (40, 5), (40, 24), (40, 55), (-40, 5), (-40, 24), (-40, 55))
  edge = 192 - height.abs()
  scene = parse("""
    \{
      "floor": [\{"to": {edge}}, \{"to": {edge + 96 + foot}, "height": {height}}],
      "forbidden": [
        \{"from": {foot}, "to": 96, "height": 40},
        \{"from": {96 + foot}, "to": {edge}},
        \{"from": {edge + foot}, "to": {edge + 96}, "height": 40}
      ],
      "body": \{"foot": {foot}},
      "styles": [\{"from": 0, "style": "{style}"}]
    }
    """)
  plan = Plan(scene, each(1, 24, 120))
  expect plan.steps.map(step => step.to) == [96, edge, edge + 96, edge + 96]
  expect legs_always_reach(plan)
}

test "a slow step's foot takes the weight before the next lands, however soon that is" {
  marks = `"marks": [{"at": 68, "frame": 500}, {"at": 136, "frame": 505}]`
  plan = Plan(level(500, marks), 24)
  expect impact(plan)[501..505].any(weight => weight > 0.5) and impact(plan)[504] < 0.5
  expect legs_always_reach(plan)
}

test "the hips keep up when the figure is hurried up or down the steepest stairs" {
  plan = dash(each(-40, 40), each(:stride, :tiptoe), each(24, 120))
  expect legs_always_reach(plan)
  hips = hips_of(plan)
  for step in plan.steps {
    expect hips[step.land_tick].y > F64(plan.scene.room.ground[step.to])
  }
}

test "the hips still rise and dip with each step when it's hurried" {
  plan = dash(0, :stride, 120)
  hips = hips_of(plan)
  step = plan.steps[9]
  expect hips[step.land_tick - 2].y > hips[step.land_tick + 1].y + 2.0
}
