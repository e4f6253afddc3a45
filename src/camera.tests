import ./plan { FrameRate }
import ./pose { animate }
import ./samples { Build, Pieces, generated, level }
import ./scene { parse }

fn Camera.shows(self, frame: Int, point: Point) -> Bool {
  corner = @corners[frame]
  corner.x < point.x < corner.x + @width and corner.y - @height < point.y < corner.y
}

fn keeps_the_figure_in_view(plan: Plan) -> Bool {
  camera = Camera.following(plan)
  for frame, pose in animate(plan) {
    crown = pose.neck.moved(0.0, F64(plan.scene.body.head))
    points = [
      crown,
      pose.left_leg.shoe.ball,
      pose.right_leg.shoe.ball,
      pose.left_arm.hand,
      pose.right_arm.hand,
    ]
    if not points.all(point => camera.shows(frame, point)) { return false }
  }

  true
}

test "a small room is shown whole, and the camera stays still" {
  camera = Camera.following(Plan(level(500), 24))
  expect camera.shows(0, Point.at(0, 0)) and camera.shows(0, Point.at(500, 0))
  expect camera.corners.all(corner => corner == camera.corners[0])
}

test "the figure stays in view through a long room, and up or down the steepest stairs" {
  height = each(-2000, 0, 2000)
  scene =
    parse("\{\"floor\": [\{\"to\": 900}, \{\"to\": 2400, \"height\": {height}, \"steps\": 50}]}")
  plan = Plan(scene, each(1, 24))
  expect plan.gap is none and keeps_the_figure_in_view(plan)
}

test "hands that hang below the floor stay in view" {
  arm = each(29, 500)
  body = "\"body\": \{\"leg\": 5, \"foot\": 5, \"torso\": 5, \"arm\": {arm}, \"head\": 5}"
  expect keeps_the_figure_in_view(Plan(level(10, body), 24))
}

test "the figure stays in view in any room" (pieces: Pieces, build: Build?, fps: FrameRate) {
  expect keeps_the_figure_in_view(Plan(generated(pieces, build), fps))
}
