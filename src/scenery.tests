import ./samples { drawn_scenery, level }
import ./scene_file { parse }

test "the floor is drawn with its stairs" {
  expect drawn_scenery(parse(`{"floor": [{"to": 100}, {"to": 160, "height": 30, "steps": 2}]}`))
    .contains(`id="floor" d="M-50 0H100V-15H130V-30H160H210"`)
}

test "a toy fills its spot, and a board lies along the floor" {
  svg = drawn_scenery(
    level(300, `"forbidden": [{"from": 50, "to": 70, "height": 12}, {"from": 150, "to": 180}]`)
  )
  expect svg.contains(`class="toy" x="50" y="-12" width="20" height="12"`)
  expect svg.contains(`class="board" d="M150 0H180"`)
}

test "each footprint has its foot and its frame" {
  svg = drawn_scenery(level(160))
  expect svg.count(`class="footprint"`) == 3
  expect [">L 24<", ">R 36<", ">L 48<"].all(label => svg.contains(label))
}

test "a footprint's frame counts the holds before it" {
  svg = drawn_scenery(level(160, `"marks": [{"at": 68, "hold": 5}]`))
  expect [">L 24<", ">R 41<", ">L 53<"].all(label => svg.contains(label))
}

test "a spot's name can't break the picture" {
  expect drawn_scenery(level(300, `"forbidden": [{"from": 50, "to": 70, "name": "<b>&\u0001"}]`))
    .contains(">&lt;b&gt;&amp;\u{fffd}</text>")
}

// How far beneath the floor this name is written.
fn depth_of(name: Str, svg: Str) -> Int {
  line = svg.lines().first_where(line => line.contains(">{name}</text>")) else panic("it's drawn")
  after = line.cut_text(`)" y="`).1 else panic("a name has a depth")
  after.cut('"').0.to_int() else panic("a depth is whole")
}

test "names take turns along the floor, however they're listed" {
  train = `{"name": "wooden train", "from": 150, "to": 175, "height": 12}`
  ball = `{"name": "ball", "from": 380, "to": 395, "height": 15}`
  board = `{"name": "creaky board", "from": 175, "to": 200}`
  unnamed = `{"from": 170, "to": 180}`
  spots = each(
    "{train}, {ball}, {board}",
    "{board}, {train}, {ball}",
    "{train}, {unnamed}, {board}, {ball}",
  )
  svg = drawn_scenery(level(500, "\"forbidden\": [{spots}]"))
  expect ["wooden train", "creaky board", "ball"].map(name => depth_of(name, svg)) == [36, 48, 36]
}

test "names with the same middle get the same lines, whichever is listed first" {
  rug = `{"name": "rug", "from": 100, "to": 140}`
  ball = `{"name": "ball", "from": 115, "to": 125}`
  svg = drawn_scenery(level(300, "\"forbidden\": [{each("{rug}, {ball}", "{ball}, {rug}")}]"))
  expect depth_of("ball", svg) == 36 and depth_of("rug", svg) == 48
}

// Where each toy begins, from the back of the picture to the front.
fn toys_in(spots: Str) -> List<Int> {
  drawn_scenery(level(500, "\"forbidden\": [{spots}]")).lines().filter_map(line => {
    (try line.strip_prefix(`<rect class="toy" x="`)).cut('"').0.to_int()
  })
}

test "the toy with the smaller area is in front, and at a tie the later one is" {
  block = `{"name": "block", "from": 160, "to": 172, "height": 10}`
  drum = `{"name": "drum", "from": 150, "to": 185, "height": 25}`
  expect toys_in(each("{block}, {drum}", "{drum}, {block}")) == [150, 160]

  skittle = `{"from": 165, "to": 169, "height": 30}`
  expect toys_in("{block}, {skittle}") == [160, 165]
  expect toys_in("{skittle}, {block}") == [165, 160]
}
