// The places where the animator wants a heel to land, and what happens there.
import ./room { Position }

pub const max_frames = 100_000  // the limit on a frame, a hold and all the holds together

pub type Frames = Int where 0 <= it <= max_frames

// `index` is its place in the scene file's list, by which a message names it.
pub data Mark { index: Int, at: Position, frame: Frames?, hold: Frames }

pub spec fn is_along_the_floor(marks: [Mark]) -> Bool {
  every later in 0..marks.size {
    every earlier in 0..later { marks[earlier].at < marks[later].at }
  }
}

// The last mark at or before x.
pub fn latest_mark(marks: [Mark], x: Int) -> Mark? {
  proved require is_along_the_floor(marks)
  claim if result is some(latest) { marks.has(latest) and latest.at <= x }
  claim every mark in marks {
    if mark.at <= x {
      result is some(latest) and (mark == latest or mark.at < latest.at)
    }
  }

  passed = marks.partition_point(mark => mark.at <= x)
  if passed == 0 { none } else { marks[passed - 1] }
}

pub fn mark_at(marks: [Mark], x: Int) -> Mark? {
  proved require is_along_the_floor(marks)
  claim if result is some(found) { marks.has(found) and found.at == x }
  claim every mark in marks {
    if mark.at == x { result == mark }
  }

  latest = try latest_mark(marks, x)
  if latest.at == x { latest } else { none }
}
