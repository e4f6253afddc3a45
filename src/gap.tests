import ./route { find_route }
import ./samples { level }
import ./scene_file { parse }

fn gap_in(scene: Scene) -> Gap? {
  find_gap(scene, find_route(scene).last() else panic("a route has its start"))
}

test "a figure that gets across has no gap" { expect gap_in(level(300)) is none }

test "the gap runs from the toes to the next foothold" {
  expect gap_in(level(300, `"forbidden": [{"from": 100, "to": 180}]`))
    == Gap { from: 100, to: 180, reason: :too_far }
  expect gap_in(level(300, `"forbidden": [{"from": 100, "to": 120, "height": 41}]`))
    == Gap { from: 100, to: 120, reason: :too_high }
}

test "clear floor that's too short for the foot is part of the gap" {
  expect gap_in(level(300, `"forbidden": [{"from": 100, "to": 130}, {"from": 150, "to": 180}]`))
    == Gap { from: 100, to: 180, reason: :too_far }
}

test "a wall or a cliff is a gap at its edge" {
  expect gap_in(parse(`{"floor": [{"to": 100}, {"to": 300, "height": 41}]}`))
    == Gap { from: 100, to: 100, reason: :too_high }
  expect gap_in(parse(`{"floor": [{"to": 100}, {"to": 300, "height": -41}]}`))
    == Gap { from: 100, to: 100, reason: :too_deep }
}

test "a stair that's low enough can still be too far" {
  scene = parse(
    `{"floor": [{"to": 160}, {"to": 300, "height": 30}], "forbidden": [{"from": 100, "to": 160}]}`
  )
  expect gap_in(scene) == Gap { from: 100, to: 160, reason: :too_far }
}

test "with no foothold ahead, the gap runs to the room's end" {
  expect gap_in(level(300, `"forbidden": [{"from": 270, "to": 280}]`))
    == Gap { from: 270, to: 300, reason: :no_foothold }
}

test "a figure at its end has got across, whatever lies beyond" {
  end = each(0, 50, 76)
  expect gap_in(level(300, "\"forbidden\": [\{\"from\": 100, \"to\": 300}], \"end\": {end}"))
    is none
}

test "an end that can't be reached leaves a gap, even if the figure could step past it" {
  scene = parse(`{"floor": [{"to": 200}, {"to": 230, "height": -100}, {"to": 600}], "end": 203}`)
  expect gap_in(scene) == Gap { from: 200, to: 200, reason: :too_deep }
}
