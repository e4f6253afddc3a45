// Reads the animator's scene from JSON, and refuses one that makes no sense.
import json { Json }
import ./body { Body }
import ./marks { Frames, Mark, is_along_the_floor, max_frames }
import ./room { Height, Length, Position, Room, Spot, max_extent }
import ./style { Style, StyleChange, is_in_order }

pub type Scene {
  pub readonly room: Room,
  pub readonly body: Body,
  pub readonly start: Position,  // where both heels stand on the first frame
  pub readonly styles: List<StyleChange>,
  pub readonly end: Position?,  // where both heels finish, if the animator chose
  pub readonly marks: List<Mark>,
}
  claim @room.is_safe(@start, @start + @body.foot)
  claim is_in_order(@styles)
  claim if @end is some(end) { @start <= end and @room.is_safe(end, end + @body.foot) }
  claim is_along_the_floor(@marks)
  claim every mark in @marks { can_mark(@room, @body, @start, @end, mark.at) }

spec fn can_mark(room: Room, body: Body, start: Int, end: Position?, at: Int) -> Bool {
  start < at and room.is_safe(at, at + body.foot) and if end is some(heel) { at <= heel }
}

pub data InvalidScene { message: Text }

// The styles and the marks may be in any order. The start is checked first, then the end, and then
// each mark as it's listed.
pub fn Scene.new(
  take room: Room,
  body: Body,
  start: Position,
  styles: [StyleChange],
  end: Position?,
  marks: [Mark],
) -> Scene {
  claim if end is none and marks.is_empty() {
    fails == not (old room).is_safe(start, start + body.foot)
  }

  claim if succeeds {
    identical(result.room, old room)
      and result.body == body
      and result.start == start
      and is_permutation(result.styles, styles)
      and result.end == end
      and is_permutation(result.marks, marks)
  }

  check_footing(room, body, start, "start")
  if end is some(heel) {
    if heel < start {
      fail InvalidScene { message: "end: is before the start at {start}" }
    }

    check_footing(room, body, heel, "end")
  }

  check_marks(room, body, start, end, marks)
  Scene {
    room,
    body,
    start,
    styles: styles.sorted_by(change => change.from),
    end,
    marks: marks.sorted_by(mark => mark.at),
  }
}

fn check_footing(room: Room, body: Body, heel: Position, member: Str) {
  if not room.is_foothold(heel, heel + body.foot) {
    fail InvalidScene {
      message: "{member}: the feet need clear, level floor from {heel} to {heel + body.foot}",
    }
  }
}

spec fn are_apart(marks: [Mark]) -> Bool {
  every later in 0..marks.size {
    every earlier in 0..later { marks[earlier].at != marks[later].at }
  }
}

fn check_marks(room: Room, body: Body, start: Position, end: Position?, marks: [Mark]) {
  claim if marks.is_empty() { succeeds }
  claim if succeeds {
    are_apart(marks) and every mark in marks { can_mark(room, body, start, end, mark.at) }
  }

  var places = Set<Int>(), total_hold = 0
  for done, mark in marks {
    invariant are_apart(marks[..done])
    invariant every earlier in marks[..done] {
      places.has(earlier.at) and can_mark(room, body, start, end, earlier.at)
    }

    if mark.at <= start {
      fail invalid("marks", mark.index, "must be after the start at {start}")
    }

    if end is some(heel) and mark.at > heel {
      fail invalid("marks", mark.index, "is beyond the end at {heel}")
    }

    check_footing(room, body, mark.at, "marks[{mark.index}]")
    if places.has(mark.at) {
      fail invalid("marks", mark.index, "is where another mark is")
    }

    places.add(mark.at)
    total_hold += mark.hold
    if total_hold > max_frames {
      fail invalid("marks", mark.index, "makes the holds add up to more than {max_frames}")
    }
  }
}

// Where the heels are once the figure has got across. With no end, the toes go to the floor's end.
pub fn Scene.finish(self) -> Int { @end else (@room.length() - @body.foot) }

// How far above the higher of two footholds a foot has to go, to get from one to the other.
pub fn Scene.hurdle(self, from: Int, to: Int) -> Int {
  require 0 <= from <= to <= @room.length() - @body.foot
  claim 0 <= result <= 3 * max_extent

  @room.highest(from, to + @body.foot) - max(@room.ground[from], @room.ground[to])
}

// Floor that runs from the end of the section before it to `to`. It's a flight of `steps` equal
// stairs, of which the last is at `height`.
data Section { to: Length, height: Height = 0, steps: Length = 1 }

data NamedStyle { from: Position, style: Text }

data MarkEntry { at: Position, frame: Frames?, hold: Frames = 0 }

data SceneFile {
  floor: List<Section>,
  forbidden: List<Spot> = [],
  body: Body = Body {},
  styles: List<NamedStyle> = [],
  start: Position = 0,
  end: Position?,
  marks: List<MarkEntry> = [],
}

SceneFile is Json

pub fn parse(source: [u8]) -> Scene {
  file = json.decode_strict<SceneFile>(source) catch e { fail InvalidScene { message: "{e}" } }
  file.to_scene()
}

fn SceneFile.to_scene(self) -> Scene {
  claim never panics

  // No spot or mark is dropped or moved on its way from the file to the plan.
  claim if succeeds {
    result.room.spots == @forbidden
      and is_floor(@floor, result.room.ground)
      and result.body == @body
      and result.start == @start
      and result.end == @end
      and are_marks_of(@marks, result.marks)
  }

  ground = lay_floor(@floor)
  for index, spot in @forbidden {
    if spot.to > ground.size { fail past_the_end("forbidden", index, ground.size) }
  }

  styles = read_styles(@styles, ground.size)
  Scene(Room(ground, @forbidden), @body, @start, styles, @end, read_marks(@marks))
}

// The floor ends with its last section. Each section ends at its height, and one with no stairs is
// level. Where a flight's other stairs go is left to the tests.
spec fn is_floor(sections: [Section], ground: [Height]) -> Bool {
  ground.size == (sections.last()?.to else 0) and every i, section in sections {
    from = if i == 0 { 0 } else { sections[i - 1].to }
    from < section.to <= ground.size
      and ground[section.to - 1] == section.height
      and if section.steps == 1 {
        every x in from..section.to { ground[x] == section.height }
      }
  }
}

// Returns the floor's height at each cell.
fn lay_floor(sections: [Section]) -> List<Height> {
  claim if succeeds { is_floor(sections, result) }

  if sections.is_empty() {
    fail InvalidScene { message: "floor: needs at least one section" }
  }

  var ground = List<Height>()
  for index, section in sections {
    // A section only adds cells, so those before it stay as they were laid.
    invariant is_floor(sections[..index], ground)

    from = ground.size
    if section.to <= from { fail invalid("floor", index, "must end after {from}") }
    if section.to - from < section.steps {
      fail invalid("floor", index, "has more steps than centimeters")
    }

    bottom = ground.last() else 0
    for step in 1..=section.steps {
      edge = from + (section.to - from) * step / section.steps
      ground.grow_to(edge, bottom + (section.height - bottom) * step / section.steps)
    }
  }

  ground
}

fn read_styles(entries: [NamedStyle], floor_length: Int) -> List<StyleChange> {
  var changes = List<StyleChange>(), positions = Set<Int>()
  for index, entry in entries {
    style = Style.named(entry.style)
      else fail invalid("styles", index, "must be stride, walk, trudge, tiptoe or sneak")
    if entry.from >= floor_length { fail past_the_end("styles", index, floor_length) }
    if positions.has(entry.from) { fail invalid("styles", index, "begins where another does") }
    positions.add(entry.from)
    changes.push(StyleChange { from: entry.from, style })
  }

  changes
}

spec fn MarkEntry.to_mark(self, index: Int) -> Mark {
  Mark { index, at: @at, frame: @frame, hold: @hold }
}

spec fn are_marks_of(entries: [MarkEntry], marks: [Mark]) -> Bool {
  marks.size == entries.size and every index, entry in entries { marks.has(entry.to_mark(index)) }
}

fn read_marks(entries: [MarkEntry]) -> List<Mark> {
  claim are_marks_of(entries, result)

  List.filled_by(entries.size, index => {
    entry = entries[index]
    Mark { index, at: entry.at, frame: entry.frame, hold: entry.hold }
  })
}

pub fn invalid(list: Str, index: Int, problem: Str) -> InvalidScene {
  InvalidScene { message: "{list}[{index}]: {problem}" }
}

fn past_the_end(list: Str, index: Int, floor_length: Int) -> InvalidScene {
  invalid(list, index, "goes past the floor's end at {floor_length}")
}
