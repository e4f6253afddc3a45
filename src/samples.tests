// Makes and generates scenes for the tests of several modules, and has their common helpers.
import json { Json }
import ./body { Body }
import ./plan { FrameRate, Plan }
import ./room { Room, Spot }
import ./route { find_route }
import ./scene { Scene }
import ./scene_file { parse }
import ./scenery { draw_scenery }
import ./style { Style }

// A level floor, with these other members of a scene file.
pub fn level(length: Int, members: Str = `"start": 0`) -> Scene {
  parse("\{\"floor\": [\{\"to\": {length}}], {members}}")
}

// A clear floor that's crossed in one style.
pub fn all_in(style: Style) -> Scene {
  level(500, "\"styles\": [\{\"from\": 0, \"style\": \"{style.name}\"}]")
}

// Why this scene file is refused.
pub fn refusal(source: Str) -> Text {
  _ = parse(source) catch e { return e.message }
  "accepted"
}

// The refusal of a level floor of 100 cm, with these other members.
pub fn refusal_with(members: Str) -> Text { refusal(`{"floor": [{"to": 100}], ` + members + "}") }

// All that stands still in a scene's picture, as SVG.
pub fn drawn_scenery(scene: Scene) -> Text { draw_scenery(Plan(scene, 24), 50).xml() }

// A whole list of footfalls, from its rows with a space between them.
pub fn footfall_list(rows: Str) -> Text {
  "frame,seconds,foot,style,x,height\n" + rows.words().map(row => "{row}\n").join("")
}

type Run = Int where 1 <= it <= 70
type Rise = Int where -45 <= it <= 45
type ToyHeight = Int where 0 <= it <= 45
type StairCount = Int where 2 <= it <= 4
pub type StyleName = stride | walk | trudge | tiptoe | sneak

// A generated room is a row of these, with a foot's length of floor at each end.
pub type Piece =
  | clear(Run)
  | stair(Run, Rise)
  | flight(Run, Rise, StairCount)
  | spot(Run, ToyHeight)
  | astride(Run, Run, ToyHeight)  // a spot that lies this far over the pieces before and after it
  | change(StyleName)
  | start  // the figure starts at the last of these

pub type Pieces = List<Piece> where it.size <= 12

// The pieces suit a leg of 80 cm. Unless they're scaled too, a small figure stops at the first one,
// and a large one passes over them all in a step.
pub data Build { body: Body, scales_room: Bool }

// The scene file's format, written out again so that it shares nothing with the reader.
data SectionDraft { to: Int, height: Int, steps: Int }
data SpotDraft { from: Int, to: Int, height: Int }
data StyleDraft { from: Int, style: Text }
data MarkDraft { at: Int, frame: Int? }

data Draft {
  floor: List<SectionDraft>,
  forbidden: List<SpotDraft> = [],
  body: Body,
  styles: List<StyleDraft> = [],
  start: Int = 0,
  marks: List<MarkDraft> = [],
}

Draft is Json

fn Draft.end(self) -> SectionDraft { @floor[@floor.size - 1] }

fn Draft.extend(edit self, run: Int, rise: Int = 0, steps: Int = 1) {
  @floor.push(SectionDraft { to: @end().to + run, height: @end().height + rise, steps })
}

// Cuts the spots off at the floor's present end.
fn Draft.trim_spots(edit self) {
  end = @end().to
  for edit spot in @forbidden { spot.to = min(spot.to, end) }
  @forbidden.retain(spot => spot.from < spot.to)
}

// Rounds away from 0, so that nothing vanishes.
fn scaled(length: Int, leg: Int) -> Int { length.sign() * (length.abs() * leg).ceil_div(80) }

fn Draft.add(edit self, piece: Piece, leg: Int) {
  from = @end().to
  match piece {
    :clear(run) => @extend(scaled(run, leg))
    :stair(run, rise) => @extend(scaled(run, leg), scaled(rise, leg))
    :flight(run, rise, count) => @extend(scaled(run, leg) * count, scaled(rise * count, leg), count)
    :spot(run, tall) => {
      @extend(scaled(run, leg))
      @forbidden.push(SpotDraft { from, to: @end().to, height: scaled(tall, leg) })
    }
    :astride(behind, ahead, tall) => @forbidden.push(SpotDraft {
      from: max(from - scaled(behind, leg), @start + @body.foot),
      to: from + scaled(ahead, leg),
      height: scaled(tall, leg),
    })
    :change(style) => {
      // A file needn't list its styles in order.
      @styles.insert(@styles.size / 2, StyleDraft { from, style: style.name })
      @extend(@body.leg)
    }
    :start => {
      @trim_spots()
      @start = from
      @extend(@body.foot)
    }
  }
}

fn Draft.of(pieces: [Piece], build: Build?) -> Draft {
  body = build?.body else Body {}
  leg = if build?.scales_room == true { body.leg } else { 80 }
  var draft = Draft { floor: [SectionDraft { to: body.foot, height: 0, steps: 1 }], body }
  for piece in pieces { draft.add(piece, leg) }

  draft.extend(body.foot)
  draft.trim_spots()
  draft
}

// Writes a scene file, and reads it as the command would.
fn Draft.scene(self) -> Scene { parse(json.encode(self)) }

pub fn generated(pieces: [Piece], build: Build?) -> Scene { Draft.of(pieces, build).scene() }

type StepCount = Int where 1 <= it <= 8
type Slack = Int where 0 <= it <= 400

// A mark that's this many steps after the one before, and this much later than it could be.
pub data Cue { steps: StepCount, slack: Slack }
pub type Cues = List<Cue> where it.size <= 3

// The plan for a generated room, in which the cues hurry or slow the figure.
pub fn planned(pieces: [Piece], build: Build?, cues: [Cue], fps: FrameRate) -> Plan {
  var draft = Draft.of(pieces, build), passed = 0
  heels = find_route(draft.scene())
  for i, cue in cues {
    passed += cue.steps
    draft.marks.push(MarkDraft { at: heels.get(passed) else break, frame: 0 })
    draft.marks[i].frame = earliest_frame(draft.scene(), fps) + cue.slack
  }

  Plan(draft.scene(), fps)
}

fn earliest_frame(scene: Scene, fps: FrameRate) -> Int {
  _ = Plan(scene, fps) catch e {
    return e.message.words().list().last()?.to_int() else panic("a refusal ends with a frame")
  }

  panic("frame 0 is always too early")
}

test "a generated room can start late, and have spots that overlap across a stair edge" {
  scene = generated([:stair(6, 5), :start, :spot(10, 3), :astride(4, 7, 9), :stair(30, 10)], none)
  expect scene.start == 30 and scene.room.ground[63..65] == [5, 15]
  expect scene.room.spots
    == [Spot { from: 54, to: 64, height: 3 }, Spot { from: 60, to: 71, height: 9 }]
}

// Whether a point is inside the floor or a toy, by more than a rounding error. It works from the
// spots themselves, and not from the room's skyline.
pub fn is_solid(room: Room, x: F64, y: F64) -> Bool {
  [x - 0.001, x + 0.001].all(side => {
    cell = side.floor().to_int(0, room.length() - 1) else return false
    in_toy = room.spots.any(spot => {
      under = room.ground[spot.from..spot.to].max() else panic("a spot is never empty")
      spot.height > 0 and spot.from <= cell < spot.to and y < F64(under + spot.height) - 0.001
    })

    in_toy or y < F64(room.ground[cell]) - 0.001
  })
}

// The steepest stairs, or a level floor, which are taken flat out for the first 24 steps.
pub fn dash(rise: Rise, style: StyleName, fps: FrameRate) -> Plan {
  pieces = [Piece.change(style)] + List.filled(8, Piece.flight(40, rise, 4))
  planned(pieces, none, List.filled(3, Cue { steps: 8, slack: 0 }), fps)
}
