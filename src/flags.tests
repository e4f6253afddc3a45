import ./body { Part }
import ./named_scenes { hold_going_downstairs, holds_going_upstairs }
import ./samples { drawn_scenery, level }
import ./scene_file { parse }

test "each mark and the end are flagged on the floor, with each hold's length" {
  svg = drawn_scenery(
    parse(
      `{"floor": [{"to": 100}, {"to": 400, "height": 10}], "marks": [{"at": 204, "hold": 30}, {"at": 68}], "end": 340}`
    )
  )
  flags = svg.lines().filter(line => line.contains(`class="mark"`))
  expect flags.size == 2
  expect flags[0].contains("translate(68 0)") and not flags[0].contains("hold")
  expect flags[1].contains("translate(204 -10)") and flags[1].contains(">hold 30<")
  expect svg.contains(`id="end" transform="translate(340 -10)`)
}

test "a scene that isn't directed has no flags" {
  expect not drawn_scenery(level(160)).contains(each(`class="mark"`, `id="end"`))
}

// A part of a flag, in centimeters, with room for its outline.
data Patch { left: F64, right: F64, bottom: F64, top: F64 }

fn Patch.meets(self, other: Patch) -> Bool {
  @left < other.right and other.left < @right and @bottom < other.top and other.bottom < @top
}

data DrawnFlag { pole: Patch, pennant: Patch, words: Patch? }

fn between(text: Str, opening: Str, closing: Str) -> Str? {
  (try text.cut_text(opening).1).cut_text(closing).0
}

fn number_between(text: Str, opening: Str, closing: Str) -> F64 {
  between(text, opening, closing)?.to_float() else panic("a flag has this number")
}

fn DrawnFlag.read(line: Str) -> DrawnFlag {
  at = between(line, "translate(", ") scale") else panic("a flag has a place")
  [x, y] = at.words().filter_map(word => word.to_float()) else panic("a place has two numbers")
  scale = number_between(line, "scale(", ")")
  top = -number_between(line, "M0 0V", "l17 5.5")
  words = between(line, `">hold `, "<").map(digits => {
    left = number_between(line, `<text x="`, `"`)
    base = -number_between(line, `" y="`, `"`)
    right = left + 23.0 + 5.8 * F64(digits.size)  // as in DejaVu Serif, which is very wide
    Patch { left: left - 1.5, right: right + 1.5, bottom: base - 3.5, top: base + 9.5 }
  })

  pole = Patch { left: -0.6, right: 0.6, bottom: 0.0, top }
  pennant = Patch { left: -0.6, right: 17.6, bottom: top - 11.6, top: top + 0.6 }
  DrawnFlag {
    pole: pole.placed(x, -y, scale),
    pennant: pennant.placed(x, -y, scale),
    words: words.map(patch => patch.placed(x, -y, scale)),
  }
}

fn Patch.placed(self, x: F64, height: F64, scale: F64) -> Patch {
  Patch {
    left: x + @left * scale,
    right: x + @right * scale,
    bottom: height + @bottom * scale,
    top: height + @top * scale,
  }
}

fn flags_in(source: Str) -> List<DrawnFlag> {
  lines = drawn_scenery(parse(source)).lines().filter(line => line.contains(`class="mark"`))
  lines.map(line => DrawnFlag.read(line))
}

fn DrawnFlag.hides(self, other: DrawnFlag) -> Bool {
  words = other.words else return false
  @pennant.meets(words) or (@words is some(own) and own.meets(words))
}

fn DrawnFlag.crosses(self, other: DrawnFlag) -> Bool {
  other.words is some(words) and @pole.meets(words)
}

fn are_apart(a: DrawnFlag, b: DrawnFlag) -> Bool {
  not (a.hides(b) or b.hides(a) or a.crosses(b) or b.crosses(a))
}

test "a hold on the stairs is clear of the next mark, going down or up" {
  flags = flags_in(each(hold_going_downstairs, holds_going_upstairs))
  [.., held, next] = flags else panic("there are two marks or more")
  expect held.words is not none and are_apart(held, next)
}

type Run = Int where 1 <= it <= 90
type Rise = Int where -70 <= it <= 70
type Hold = Int where 1 <= it <= 9999

// A mark that's this far beyond the one before, and on a stair if it has a rise.
data Stop { run: Run, rise: Rise?, hold: Hold? }
type Stops = List<Stop> where it.size <= 10

fn flags_at(stops: [Stop], leg: Part = 80) -> List<DrawnFlag> {
  foot = 5
  var floor = List<Text>(), marks = List<Text>(), at = 10, height = 0
  for stop in stops {
    at += stop.run
    if stop.rise is some(rise) {
      at += foot
      floor.push("\{\"to\": {at}, \"height\": {height}}")
      height += rise
    }

    marks.push("\{\"at\": {at}, \"hold\": {stop.hold else 0}}")
  }

  floor.push("\{\"to\": {at + foot}, \"height\": {height}}")
  flags_in(
    "\{\"floor\": [{floor.join(", ")}], \"marks\": [{marks.join(", ")}], \"body\": \{\"leg\": {leg}, \"foot\": {foot}}}"
  )
}

test "no mark hides its neighbor's hold, however many are close" (stops: Stops, leg: Part) {
  flags = flags_at(stops, leg)
  for i in 1..flags.size {
    expect not flags[i].hides(flags[i - 1]) and not flags[i - 1].hides(flags[i])
  }
}

test "of two close marks, not even a pole is in the other's words" (a: Stop, b: Stop, leg: Part) {
  for earlier in 0..2 {
    others = List.filled(earlier, Stop { run: 1, rise: none, hold: none })
    flags = flags_at(others + [a, b], leg)
    expect are_apart(flags[earlier], flags[earlier + 1])
  }
}

test "on a long flight of holds, none is hidden, and no pole grows past the jester's chest" {
  flags = flags_at(List.filled(30, Stop { run: 30, rise: each(-70..=70), hold: 12 }))
  for i, flag in flags {
    expect flag.pole.top - flag.pole.bottom <= 110.0
    if flags.get(i + 1) is some(next) { expect not flag.hides(next) and not next.hides(flag) }
  }
}
