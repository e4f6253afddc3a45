import ./body { Part }
import ./samples { level }
import ./scene { parse }

fn drawn(scene: Scene) -> Text { draw_scenery(Plan(scene, 24), 50).xml() }

test "the floor is drawn with its stairs" {
  expect drawn(parse(`{"floor": [{"to": 100}, {"to": 160, "height": 30, "steps": 2}]}`))
    .contains(`id="floor" d="M-50 0H100V-15H130V-30H160H210"`)
}

test "a toy fills its spot, and a board lies along the floor" {
  svg = drawn(
    level(300, `"forbidden": [{"from": 50, "to": 70, "height": 12}, {"from": 150, "to": 180}]`)
  )
  expect svg.contains(`class="toy" x="50" y="-12" width="20" height="12"`)
  expect svg.contains(`class="board" d="M150 0H180"`)
}

test "each footprint has its foot and its frame" {
  svg = drawn(level(160))
  expect svg.count(`class="footprint"`) == 3
  expect [">L 24<", ">R 36<", ">L 48<"].all(label => svg.contains(label))
}

test "a footprint's frame counts the holds before it" {
  svg = drawn(level(160, `"marks": [{"at": 68, "hold": 5}]`))
  expect [">L 24<", ">R 41<", ">L 53<"].all(label => svg.contains(label))
}

test "a gap is marked, and only if there is one" {
  svg = drawn(level(300, `"forbidden": [{"from": 100, "to": 180}]`))
  expect svg.contains(`id="gap" transform="translate(100 0) scale(1.0000)"`)
  expect svg.contains(`width="80"`)
    and svg.contains("gap of 80 cm")
    and svg.contains("too far to step")
  expect not drawn(level(300)).contains(`id="gap"`)
}

test "the gap's mark shows the first three things in the way, beneath its reason" {
  spots =
    [130, 120, 110, 100].map(from => "\{\"name\": \"<{from}>\", \"from\": {from}, \"to\": 200}")
  svg = drawn(level(300, "\"forbidden\": [{spots.join(", ")}]"))
  expect svg.contains("""
    <text x="69" y="-167" font-size="12">too far to step</text>
    <text x="69" y="-154" font-size="10">in the way: &lt;100&gt; from 100 to 200</text>
    <text x="69" y="-141" font-size="10">in the way: &lt;110&gt; from 110 to 200</text>
    <text x="69" y="-128" font-size="10">in the way: &lt;120&gt; from 120 to 200</text>
    </g>
    """)
}

test "a spot's name can't break the picture" {
  expect drawn(level(300, `"forbidden": [{"from": 50, "to": 70, "name": "<b>&\u0001"}]`))
    .contains(">&lt;b&gt;&amp;\u{fffd}</text>")
}

// How far beneath the floor this name is written.
fn depth_of(name: Str, svg: Str) -> Int {
  line = svg.lines().first_where(line => line.contains(">{name}</text>")) else panic("it's drawn")
  after = line.cut_text(`)" y="`).1 else panic("a name has a depth")
  after.cut('"').0.to_int() else panic("a depth is whole")
}

test "names take turns along the floor, however they're listed" {
  train = `{"name": "wooden train", "from": 150, "to": 175, "height": 12}`
  ball = `{"name": "ball", "from": 380, "to": 395, "height": 15}`
  board = `{"name": "creaky board", "from": 175, "to": 200}`
  unnamed = `{"from": 170, "to": 180}`
  spots = each(
    "{train}, {ball}, {board}",
    "{board}, {train}, {ball}",
    "{train}, {unnamed}, {board}, {ball}",
  )
  svg = drawn(level(500, "\"forbidden\": [{spots}]"))
  expect ["wooden train", "creaky board", "ball"].map(name => depth_of(name, svg)) == [36, 48, 36]
}

test "names with the same middle get the same lines, whichever is listed first" {
  rug = `{"name": "rug", "from": 100, "to": 140}`
  ball = `{"name": "ball", "from": 115, "to": 125}`
  svg = drawn(level(300, "\"forbidden\": [{each("{rug}, {ball}", "{ball}, {rug}")}]"))
  expect depth_of("ball", svg) == 36 and depth_of("rug", svg) == 48
}

// Where each toy begins, from the back of the picture to the front.
fn toys_in(spots: Str) -> List<Int> {
  drawn(level(500, "\"forbidden\": [{spots}]")).lines().filter_map(line => {
    (try line.strip_prefix(`<rect class="toy" x="`)).cut('"').0.to_int()
  })
}

test "the toy with the smaller area is in front, and at a tie the later one is" {
  block = `{"name": "block", "from": 160, "to": 172, "height": 10}`
  drum = `{"name": "drum", "from": 150, "to": 185, "height": 25}`
  expect toys_in(each("{block}, {drum}", "{drum}, {block}")) == [150, 160]

  skittle = `{"from": 165, "to": 169, "height": 30}`
  expect toys_in("{block}, {skittle}") == [160, 165]
  expect toys_in("{skittle}, {block}") == [165, 160]
}

test "each mark and the end are flagged on the floor, with each hold's length" {
  svg = drawn(
    parse(
      `{"floor": [{"to": 100}, {"to": 400, "height": 10}], "marks": [{"at": 204, "hold": 30}, {"at": 68}], "end": 340}`
    )
  )
  flags = svg.lines().filter(line => line.contains(`class="mark"`))
  expect flags.size == 2
  expect flags[0].contains("translate(68 0)") and not flags[0].contains("hold")
  expect flags[1].contains("translate(204 -10)") and flags[1].contains(">hold 30<")
  expect svg.contains(`id="end" transform="translate(340 -10)`)
}

test "a scene that isn't directed has no flags" {
  expect not drawn(level(160)).contains(each(`class="mark"`, `id="end"`))
}

// A part of a flag, in centimeters, with room for its outline.
data Patch { left: F64, right: F64, bottom: F64, top: F64 }

fn Patch.meets(self, other: Patch) -> Bool {
  @left < other.right and other.left < @right and @bottom < other.top and other.bottom < @top
}

data DrawnFlag { pole: Patch, pennant: Patch, words: Patch? }

fn between(text: Str, opening: Str, closing: Str) -> Str? {
  (try text.cut_text(opening).1).cut_text(closing).0
}

fn number_between(text: Str, opening: Str, closing: Str) -> F64 {
  between(text, opening, closing)?.to_float() else panic("a flag has this number")
}

fn DrawnFlag.read(line: Str) -> DrawnFlag {
  at = between(line, "translate(", ") scale") else panic("a flag has a place")
  [x, y] = at.words().filter_map(word => word.to_float()) else panic("a place has two numbers")
  scale = number_between(line, "scale(", ")")
  top = -number_between(line, "M0 0V", "l17 5.5")
  words = between(line, `">hold `, "<").map(digits => {
    left = number_between(line, `<text x="`, `"`)
    base = -number_between(line, `" y="`, `"`)
    right = left + 23.0 + 5.8 * F64(digits.size)  // as in DejaVu Serif, which is very wide
    Patch { left: left - 1.5, right: right + 1.5, bottom: base - 3.5, top: base + 9.5 }
  })

  pole = Patch { left: -0.6, right: 0.6, bottom: 0.0, top }
  pennant = Patch { left: -0.6, right: 17.6, bottom: top - 11.6, top: top + 0.6 }
  DrawnFlag {
    pole: pole.placed(x, -y, scale),
    pennant: pennant.placed(x, -y, scale),
    words: words.map(patch => patch.placed(x, -y, scale)),
  }
}

fn Patch.placed(self, x: F64, height: F64, scale: F64) -> Patch {
  Patch {
    left: x + @left * scale,
    right: x + @right * scale,
    bottom: height + @bottom * scale,
    top: height + @top * scale,
  }
}

fn flags_in(source: Str) -> List<DrawnFlag> {
  lines = drawn(parse(source)).lines().filter(line => line.contains(`class="mark"`))
  lines.map(line => DrawnFlag.read(line))
}

fn DrawnFlag.hides(self, other: DrawnFlag) -> Bool {
  words = other.words else return false
  @pennant.meets(words) or (@words is some(own) and own.meets(words))
}

fn DrawnFlag.crosses(self, other: DrawnFlag) -> Bool {
  other.words is some(words) and @pole.meets(words)
}

fn are_apart(a: DrawnFlag, b: DrawnFlag) -> Bool {
  not (a.hides(b) or b.hides(a) or a.crosses(b) or b.crosses(a))
}

test "a hold on the stairs is clear of the next mark, going down or up" {
  flags = flags_in(
    each(
      `{"floor": [{"to": 100, "height": 60}, {"to": 220, "steps": 4}, {"to": 400}], "marks": [{"at": 100, "hold": 12}, {"at": 135}]}`,
      `{"floor": [{"to": 200}, {"to": 320, "height": 60, "steps": 4}, {"to": 500, "height": 60}], "marks": [{"at": 68}, {"at": 200, "hold": 12}, {"at": 235, "hold": 120}]}`,
    )
  )
  [.., held, next] = flags else panic("there are two marks or more")
  expect held.words is not none and are_apart(held, next)
}

type Run = Int where 1 <= it <= 90
type Rise = Int where -70 <= it <= 70
type Hold = Int where 1 <= it <= 9999

// A mark that's this far beyond the one before, and on a stair if it has a rise.
data Stop { run: Run, rise: Rise?, hold: Hold? }
type Stops = List<Stop> where it.size <= 10

fn flags_at(stops: [Stop], leg: Part = 80) -> List<DrawnFlag> {
  foot = 5
  var floor = List<Text>(), marks = List<Text>(), at = 10, height = 0
  for stop in stops {
    at += stop.run
    if stop.rise is some(rise) {
      at += foot
      floor.push("\{\"to\": {at}, \"height\": {height}}")
      height += rise
    }

    marks.push("\{\"at\": {at}, \"hold\": {stop.hold else 0}}")
  }

  floor.push("\{\"to\": {at + foot}, \"height\": {height}}")
  flags_in(
    "\{\"floor\": [{floor.join(", ")}], \"marks\": [{marks.join(", ")}], \"body\": \{\"leg\": {leg}, \"foot\": {foot}}}"
  )
}

test "no mark hides its neighbor's hold, however many are close" (stops: Stops, leg: Part) {
  flags = flags_at(stops, leg)
  for i in 1..flags.size {
    expect not flags[i].hides(flags[i - 1]) and not flags[i - 1].hides(flags[i])
  }
}

test "of two close marks, not even a pole is in the other's words" (a: Stop, b: Stop, leg: Part) {
  for earlier in 0..2 {
    others = List.filled(earlier, Stop { run: 1, rise: none, hold: none })
    flags = flags_at(others + [a, b], leg)
    expect are_apart(flags[earlier], flags[earlier + 1])
  }
}

test "on a long flight of holds, none is hidden, and no pole grows past the jester's chest" {
  flags = flags_at(List.filled(30, Stop { run: 30, rise: each(-70..=70), hold: 12 }))
  for i, flag in flags {
    expect flag.pole.top - flag.pole.bottom <= 110.0
    if flags.get(i + 1) is some(next) { expect not flag.hides(next) and not next.hides(flag) }
  }
}
