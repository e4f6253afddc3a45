import ./named_scenes { long_legs_at_the_far_wall }
import ./plan { FrameRate }
import ./samples { Build, Cues, Pieces, dash, level, planned }
import ./scene_file { parse }
import ./style { Style }

fn Camera.shows(self, tick: Int, point: Point) -> Bool {
  corner = @corners[tick]
  corner.x < point.x < corner.x + @width and corner.y - @height < point.y < corner.y
}

fn keeps_the_figure_in_view(plan: Plan) -> Bool {
  camera = Camera.following(plan)
  for tick, pose in animate(plan) {
    crown = pose.neck.moved(0.0, F64(plan.scene.body.head))
    points = [
      crown,
      pose.left_leg.knee,
      pose.right_leg.knee,
      pose.left_leg.shoe.ball,
      pose.right_leg.shoe.ball,
      pose.left_arm.hand,
      pose.right_arm.hand,
    ]
    if not points.all(point => camera.shows(tick, point)) { return false }
  }

  true
}

test "a small room is shown whole, and the camera stays still" {
  camera = Camera.following(Plan(level(500), 24))
  expect camera.shows(0, Point.at(0, 0)) and camera.shows(0, Point.at(500, 0))
  expect camera.corners.all(corner => corner == camera.corners[0])
}

test "the figure stays in view through a long room, and up or down the steepest stairs" {
  height = each(-2000, 0, 2000)
  scene =
    parse("\{\"floor\": [\{\"to\": 900}, \{\"to\": 2400, \"height\": {height}, \"steps\": 50}]}")
  plan = Plan(scene, each(1, 24))
  expect plan.gap is none and keeps_the_figure_in_view(plan)
}

test "hands that hang below the floor stay in view" {
  arm = each(29, 500)
  body = "\"body\": \{\"leg\": 5, \"foot\": 5, \"torso\": 5, \"arm\": {arm}, \"head\": 5}"
  expect keeps_the_figure_in_view(Plan(level(10, body), 24))
}

test "a long arm that swings past the room's end stays in view" {
  scene = parse("""
    \{
      "floor": [
        \{"to": 60}, \{"to": 88, "height": 28}, \{"to": 387, "height": 56, "steps": 4},
        \{"to": 449, "height": 93}, \{"to": 638, "height": 99, "steps": 4}
      ],
      "body": \{"foot": 5, "arm": 121, "head": 19},
      "styles": [\{"from": 398, "style": "sneak"}],
      "start": 115
    }
    """)
  expect keeps_the_figure_in_view(Plan(scene, 24))
}

test "a figure of any shape stays in view where the camera stops, at each end of a long room" {
  parts = ["leg", "foot", "torso", "arm", "head"].map(part => "\"{part}\": {each(10, 500)}")
  style = each(Style.all).name
  scene = parse("""
    \{
      "floor": [\{"to": 1000}, \{"to": 9000, "height": 300}],
      "body": \{{parts.join(", ")}},
      "styles": [\{"from": 0, "style": "{style}"}],
      "start": {each(0, 8000)}
    }
    """)
  expect keeps_the_figure_in_view(Plan(scene, 6))
}

test "the figure stays in view in any room" (
  pieces: Pieces,
  build: Build?,
  cues: Cues,
  fps: FrameRate,
) {
  expect keeps_the_figure_in_view(planned(pieces, build, cues, fps))
}

test "a hurried figure stays in view" {
  expect keeps_the_figure_in_view(dash(each(-40, 0, 40), :stride, each(24, 120)))
}

test "long legs stay in view on steep stairs, where the pace changes suddenly" {
  timing = each(
    `{"at": 903}, {"at": 1913, "frame": 175}`,
    `{"at": 903, "frame": 3000}`,
    `{"at": 903, "frame": 3000}, {"at": 1913, "frame": 3075}`,
  )
  scene = parse("""
    \{
      "floor": [\{"to": 600}, \{"to": 2216, "height": 1600, "steps": 16}, \{"to": 2816, "height": 1600}],
      "body": \{"leg": 200, "foot": 10, "torso": 10, "arm": 10, "head": 10},
      "marks": [{timing}]
    }
    """)
  expect keeps_the_figure_in_view(Plan(scene, 120))
}

test "a long leg's knee stays in view at the far wall, going up or down" {
  scene = parse(
    each(
      long_legs_at_the_far_wall,
      `{"floor": [{"to": 2652}, {"to": 2663, "height": -208}], "body": {"leg": 442, "foot": 7, "torso": 13, "arm": 13, "head": 7}, "styles": [{"from": 0, "style": "sneak"}]}`,
    )
  )
  expect keeps_the_figure_in_view(Plan(scene, 24))
}
