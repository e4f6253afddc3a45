import ./route { find_route }
import ./samples { Build, Pieces, generated, is_solid, level }

test "over a clear floor, the foot makes a plain arch" {
  swing = Swing(level(200), 0, 100, 10.0)
  expect swing.heel_at(0.0) == Point.at(0, 0)
  expect swing.heel_at(0.5) == Point.at(50, 10)
  expect swing.heel_at(1.0).distance(Point.at(100, 0)) < 0.000001
}

test "the toe clears a toy's near side, and the heel its far side" {
  scene = level(200, `"forbidden": [{"from": 50, "to": 70, "height": 30}]`)
  expect Swing(scene, 0, 100, 10.0).corners
    == [Point.at(0, 0), Point.at(26, 30), Point.at(70, 30), Point.at(100, 0)]
}

test "a foot that touches a toy goes straight up, or comes straight down" {
  scene = level(200, `"forbidden": [{"from": 24, "to": 60, "height": 30}]`)
  expect Swing(scene, 0, 60, 10.0).corners
    == [Point.at(0, 0), Point.at(0, 30), Point.at(60, 30), Point.at(60, 0)]
}

test "no part of the sole passes through anything, even with no lift" (
  pieces: Pieces,
  build: Build?,
) {
  scene = generated(pieces, build)
  heels = find_route(scene)
  for i in 1..heels.size {
    swing = Swing(scene, heels[max(i - 2, 0)], heels[i], 0.0)
    for moment in 0..=40 {
      heel = swing.heel_at(F64(moment) / 40.0)
      for along in 0..=scene.body.foot {
        expect not is_solid(scene.room, heel.x + F64(along), heel.y)
      }
    }
  }
}
