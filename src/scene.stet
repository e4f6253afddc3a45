// What the animator asked for, once it's known that the feet fit at the start, the end and each
// mark.
import ./body { Body }
import ./marks { Mark, is_along_the_floor, max_frames }
import ./room { Position, Room, max_extent }
import ./style { StyleChange, is_in_order }

pub type Scene {
  pub readonly room: Room,
  pub readonly body: Body,
  pub readonly start: Position,  // where both heels stand on the first frame
  pub readonly styles: List<StyleChange>,
  pub readonly end: Position?,  // where both heels finish, if the animator chose
  pub readonly marks: List<Mark>,
}
  claim @room.is_safe(@start, @start + @body.foot)
  claim is_in_order(@styles)
  claim if @end is some(end) { @start <= end and @room.is_safe(end, end + @body.foot) }
  claim is_along_the_floor(@marks)
  claim every mark in @marks { can_mark(@room, @body, @start, @end, mark.at) }

spec fn can_mark(room: Room, body: Body, start: Int, end: Position?, at: Int) -> Bool {
  start < at and room.is_safe(at, at + body.foot) and if end is some(heel) { at <= heel }
}

pub data InvalidScene { message: Text }

pub fn invalid(list: Str, index: Int, problem: Str) -> InvalidScene {
  InvalidScene { message: "{list}[{index}]: {problem}" }
}

// The styles and the marks may be in any order. The start is checked first, then the end, and then
// each mark as it's listed.
pub fn Scene.new(
  take room: Room,
  body: Body,
  start: Position,
  styles: [StyleChange],
  end: Position?,
  marks: [Mark],
) -> Scene {
  claim if end is none and marks.is_empty() {
    fails == not (old room).is_safe(start, start + body.foot)
  }

  claim if succeeds {
    identical(result.room, old room)
      and result.body == body
      and result.start == start
      and is_permutation(result.styles, styles)
      and result.end == end
      and is_permutation(result.marks, marks)
  }

  check_footing(room, body, start, "start")
  if end is some(heel) {
    if heel < start {
      fail InvalidScene { message: "end: is before the start at {start}" }
    }

    check_footing(room, body, heel, "end")
  }

  check_marks(room, body, start, end, marks)
  Scene {
    room,
    body,
    start,
    styles: styles.sorted_by(change => change.from),
    end,
    marks: marks.sorted_by(mark => mark.at),
  }
}

fn check_footing(room: Room, body: Body, heel: Position, member: Str) {
  if not room.is_foothold(heel, heel + body.foot) {
    fail InvalidScene {
      message: "{member}: the feet need clear, level floor from {heel} to {heel + body.foot}",
    }
  }
}

spec fn are_apart(marks: [Mark]) -> Bool {
  every later in 0..marks.size {
    every earlier in 0..later { marks[earlier].at != marks[later].at }
  }
}

fn check_marks(room: Room, body: Body, start: Position, end: Position?, marks: [Mark]) {
  claim if marks.is_empty() { succeeds }
  claim if succeeds {
    are_apart(marks) and every mark in marks { can_mark(room, body, start, end, mark.at) }
  }

  var places = Set<Int>(), total_hold = 0
  for done, mark in marks {
    invariant are_apart(marks[..done])
    invariant every earlier in marks[..done] {
      places.has(earlier.at) and can_mark(room, body, start, end, earlier.at)
    }

    if mark.at <= start {
      fail invalid("marks", mark.index, "must be after the start at {start}")
    }

    if end is some(heel) and mark.at > heel {
      fail invalid("marks", mark.index, "is beyond the end at {heel}")
    }

    check_footing(room, body, mark.at, "marks[{mark.index}]")
    if places.has(mark.at) {
      fail invalid("marks", mark.index, "is where another mark is")
    }

    places.add(mark.at)
    total_hold += mark.hold
    if total_hold > max_frames {
      fail invalid("marks", mark.index, "makes the holds add up to more than {max_frames}")
    }
  }
}

// Where the heels are once the figure has got across. With no end, the toes go to the floor's end.
pub fn Scene.finish(self) -> Int { @end else (@room.length() - @body.foot) }

// How far above the higher of two footholds a foot has to go, to get from one to the other.
pub fn Scene.hurdle(self, from: Int, to: Int) -> Int {
  require 0 <= from <= to <= @room.length() - @body.foot
  claim 0 <= result <= 3 * max_extent

  @room.highest(from, to + @body.foot) - max(@room.ground[from], @room.ground[to])
}
