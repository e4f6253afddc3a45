// The scene's JSON format. This reads a file into a Scene, and refuses a floor, a spot or a style
// that makes no sense before Scene.new checks the rest.
import json { Json }
import ./body { Body }
import ./marks { Frames, Mark }
import ./room { Height, Length, Position, Room, Spot }
import ./scene { InvalidScene, Scene, invalid }
import ./style { Style, StyleChange }

// Floor that runs from the end of the section before it to `to`. It's a flight of `steps` equal
// stairs, of which the last is at `height`.
data Section { to: Length, height: Height = 0, steps: Length = 1 }

data NamedStyle { from: Position, style: Text }

data MarkEntry { at: Position, frame: Frames?, hold: Frames = 0 }

data SceneFile {
  floor: List<Section>,
  forbidden: List<Spot> = [],
  body: Body = Body {},
  styles: List<NamedStyle> = [],
  start: Position = 0,
  end: Position?,
  marks: List<MarkEntry> = [],
}

SceneFile is Json

pub fn parse(source: [u8]) -> Scene {
  file = json.decode_strict<SceneFile>(source) catch e { fail InvalidScene { message: "{e}" } }
  file.to_scene()
}

fn SceneFile.to_scene(self) -> Scene {
  claim never panics

  // No spot or mark is dropped or moved on its way from the file to the plan.
  claim if succeeds {
    result.room.spots == @forbidden
      and is_floor(@floor, result.room.ground)
      and result.body == @body
      and result.start == @start
      and result.end == @end
      and are_marks_of(@marks, result.marks)
  }

  ground = lay_floor(@floor)
  for index, spot in @forbidden {
    if spot.to > ground.size { fail past_the_end("forbidden", index, ground.size) }
  }

  styles = read_styles(@styles, ground.size)
  Scene(Room(ground, @forbidden), @body, @start, styles, @end, read_marks(@marks))
}

// The floor ends with its last section. Each section ends at its height, and one with no stairs is
// level. Where a flight's other stairs go is left to the tests.
spec fn is_floor(sections: [Section], ground: [Height]) -> Bool {
  ground.size == (sections.last()?.to else 0) and every i, section in sections {
    from = if i == 0 { 0 } else { sections[i - 1].to }
    from < section.to <= ground.size
      and ground[section.to - 1] == section.height
      and if section.steps == 1 {
        every x in from..section.to { ground[x] == section.height }
      }
  }
}

// Returns the floor's height at each cell.
fn lay_floor(sections: [Section]) -> List<Height> {
  claim if succeeds { is_floor(sections, result) }

  if sections.is_empty() {
    fail InvalidScene { message: "floor: needs at least one section" }
  }

  var ground = List<Height>()
  for index, section in sections {
    // A section only adds cells, so those before it stay as they were laid.
    invariant is_floor(sections[..index], ground)

    from = ground.size
    if section.to <= from { fail invalid("floor", index, "must end after {from}") }
    if section.to - from < section.steps {
      fail invalid("floor", index, "has more steps than centimeters")
    }

    bottom = ground.last() else 0
    for step in 1..=section.steps {
      edge = from + (section.to - from) * step / section.steps
      ground.grow_to(edge, bottom + (section.height - bottom) * step / section.steps)
    }
  }

  ground
}

fn read_styles(entries: [NamedStyle], floor_length: Int) -> List<StyleChange> {
  var changes = List<StyleChange>(), positions = Set<Int>()
  for index, entry in entries {
    style = Style.named(entry.style)
      else fail invalid("styles", index, "must be stride, walk, trudge, tiptoe or sneak")
    if entry.from >= floor_length { fail past_the_end("styles", index, floor_length) }
    if positions.has(entry.from) { fail invalid("styles", index, "begins where another does") }
    positions.add(entry.from)
    changes.push(StyleChange { from: entry.from, style })
  }

  changes
}

spec fn MarkEntry.to_mark(self, index: Int) -> Mark {
  Mark { index, at: @at, frame: @frame, hold: @hold }
}

spec fn are_marks_of(entries: [MarkEntry], marks: [Mark]) -> Bool {
  marks.size == entries.size and every index, entry in entries { marks.has(entry.to_mark(index)) }
}

fn read_marks(entries: [MarkEntry]) -> List<Mark> {
  claim are_marks_of(entries, result)

  List.filled_by(entries.size, index => {
    entry = entries[index]
    Mark { index, at: entry.at, frame: entry.frame, hold: entry.hold }
  })
}

fn past_the_end(list: Str, index: Int, floor_length: Int) -> InvalidScene {
  invalid(list, index, "goes past the floor's end at {floor_length}")
}
