import ./samples { Build, Pieces, generated, level }
import ./scene_file { parse }

fn strides(heels: [Int]) -> List<Int> {
  List.filled_by(heels.size - 1, i => heels[i + 1] - heels[i])
}

fn furthest(scene: Scene) -> Int? { find_route(scene).last() }

test "on a clear floor, each style takes its natural stride" {
  (style, stride) = each(("stride", 68), ("trudge", 38), ("tiptoe", 49))
  scene = level(5 * stride + 24, "\"styles\": [\{\"from\": 0, \"style\": \"{style}\"}]")
  expect strides(find_route(scene)) == List.filled(5, stride)
}

test "the stride changes where the style does" {
  scene = level(3 * 68 + 3 * 49 + 24, `"styles": [{"from": 230, "style": "sneak"}]`)
  expect strides(find_route(scene)) == [68, 68, 68, 49, 49, 49]
}

test "the steps before a toy share the correction" {
  heels = find_route(level(704, `"forbidden": [{"from": 340, "to": 360, "height": 10}]`))
  expect heels.last() == 680
  expect strides(heels).all(stride => (stride - 68).abs() <= 10)
}

test "stairs are taken one at a time" {
  scene = parse(`{"floor": [{"to": 100}, {"to": 250, "height": 85, "steps": 5}]}`)
  heights = find_route(scene).map(heel => scene.room.ground[heel])
  expect heights.filter(height => height > 0) == [17, 34, 51, 68, 85]
}

test "a foothold that only just fits is found, and one a centimeter smaller isn't" {
  expect find_route(level(300, `"forbidden": [{"from": 30, "to": 90}, {"from": 114, "to": 170}]`))
    .has(90)
  expect furthest(level(300, `"forbidden": [{"from": 30, "to": 90}, {"from": 113, "to": 170}]`))
    == 6
}

test "the widest spot that can be crossed is the reach less the foot" {
  expect furthest(level(300, `"forbidden": [{"from": 100, "to": 172}]`)) == 276
  expect furthest(level(300, `"forbidden": [{"from": 100, "to": 173}]`)) == 76
}

test "the tallest toy, rise or drop that can be crossed is half the leg" {
  expect furthest(level(300, `"forbidden": [{"from": 100, "to": 110, "height": 40}]`)) == 276
  expect furthest(level(300, `"forbidden": [{"from": 100, "to": 110, "height": 41}]`)) == 76
  (height, end) = each((40, 276), (-40, 276), (41, 76), (-41, 76))
  expect furthest(parse("\{\"floor\": [\{\"to\": 100}, \{\"to\": 300, \"height\": {height}}]}"))
    == end
}

test "a step up or down is shorter by its height" {
  height = each(-30, 30)
  (spot_end, end) = each((142, 276), (143, 76))
  scene = parse("""
    \{"floor": [\{"to": 120}, \{"to": 300, "height": {height}}], "forbidden": [\{"from": 100, "to": {spot_end}}]}
    """)
  expect furthest(scene) == end
}

test "a narrow pit is stepped over, however deep" {
  scene = parse(`{"floor": [{"to": 100}, {"to": 150, "height": -900}, {"to": 300}]}`)
  expect furthest(scene) == 276
  expect find_route(scene).all(heel => scene.room.ground[heel] == 0)
}

test "a figure that starts at the end takes no step" {
  expect find_route(level(100, `"start": 76`)) == [76]
}

test "a heel lands on each mark, and the steps between them share the correction" {
  scene = level(600, `"marks": [{"at": 256}, {"at": 120}, {"at": 257}], "end": 397`)
  expect find_route(scene) == [0, 60, 120, 188, 256, 257, 327, 397]
}

test "the figure stops before a mark that it can't land on, and doesn't step over it" {
  scene = parse(
    `{"floor": [{"to": 200}, {"to": 230, "height": -100}, {"to": 600}], "marks": [{"at": 203}]}`
  )
  expect furthest(scene) == 176
}

test "a mark can leave the figure at a dead end" {
  room = `"floor": [{"to": 100}, {"to": 130, "height": -30}, {"to": 300, "height": 20}]`
  expect furthest(parse("\{{room}}")) == 276
  expect furthest(parse("\{{room}, \"marks\": [\{\"at\": 103}]}")) == 106
}

// The cost of a route, or none if it has a step that's too long. This is for level floors.
fn level_cost(scene: Scene, heels: [Int]) -> Int? {
  if strides(heels).any(stride => stride > scene.body.reach()) { return none }
  if not heels.all(heel => scene.room.is_foothold(heel, heel + scene.body.foot)) { return none }
  List.filled_by(heels.size - 1, i => Landing(scene, heels[i + 1]).cost_from(heels[i], 0)).sum()
}

test "no other choice of footholds in a small room is more comfortable" {
  from = each(5..14)
  scene = level(
    19,
    "\"body\": \{\"leg\": 6, \"foot\": 5}, \"forbidden\": [\{\"from\": {from}, \"to\": {from + 1}}]",
  )
  var costs = List<Int>()
  for chosen in 0..1 << 13 {
    between = List.filled_by(13, i => i + 1).filter(heel => (chosen >> (heel - 1)) % 2 == 1)
    if level_cost(scene, [0] + between + [14]) is some(cost) { costs.push(cost) }
  }

  expect level_cost(scene, find_route(scene)) == costs.min()
}

test "no foot lands on a spot or across an edge" (pieces: Pieces, build: Build?) {
  scene = generated(pieces, build)
  for heel in find_route(scene) {
    toe = heel + scene.body.foot
    expect scene.room.spots.all(spot => toe <= spot.from or spot.to <= heel)
    expect scene.room.ground[heel..toe].min() == scene.room.ground[heel..toe].max()
  }
}
