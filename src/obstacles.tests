import ./plan { Plan }
import ./samples { level }
import ./scene_file { parse }

fn lines_in(scene: Scene) -> List<Text> {
  lines = obstacle_lines(scene, Plan(scene, 24).gap else panic("the scene has a gap"))
  lines.map(line => line.replace("in the way: ", ""))
}

// The toes stop at a wall at 200, and the floor on top of it has an edge at each of these places.
fn above_a_wall(edges: [Int]) -> Scene {
  sections = List.filled_by(edges.size, i => "\{\"to\": {edges[i]}, \"height\": {100 + i}}")
  parse("\{\"floor\": [\{\"to\": 200}, {sections.join(", ")}, \{\"to\": 600}]}")
}

test "a tread counts if it begins within a reach, wherever it ends" {
  expect lines_in(above_a_wall([295, 318]))
    == ["tread from 295 to 318, shorter than the foot of 24"]
  expect lines_in(above_a_wall([296, 300])).is_empty()
}

test "a tread as long as the foot isn't short, and only the first short one is listed" {
  expect lines_in(above_a_wall([224, 247, 248]))
    == ["tread from 224 to 247, shorter than the foot of 24"]
}

test "sections at one height are one tread" {
  scene = parse(`{"floor": [{"to": 200}, {"to": 215, "height": 99}, {"to": 230, "height": 99}]}`)
  expect lines_in(scene).is_empty()
}

test "the reach is rounded down" {
  scene = level(
    400,
    `"body": {"leg": 84}, "forbidden": [{"from": 24, "to": 400}, {"from": 124, "to": 130}, {"from": 123, "to": 130}]`,
  )
  expect lines_in(scene) == ["forbidden[0] from 24 to 400", "forbidden[2] from 123 to 130"]
}

test "spots that begin together keep the scene's order, and those behind the toes are left out" {
  scene = level(
    400,
    `"forbidden": [{"name": "rug", "from": 200, "to": 400}, {"from": 50, "to": 60}, {"name": "", "from": 200, "to": 210}]`,
  )
  expect lines_in(scene) == ["rug from 200 to 400", "forbidden[2] from 200 to 210"]
}

test "a name takes one line, whatever it holds" {
  scene = level(400, `"forbidden": [{"name": "a\nb\u2028c\u001b", "from": 200, "to": 400}]`)
  expect lines_in(scene) == ["a\u{fffd}b\u{fffd}c\u{fffd} from 200 to 400"]
}
