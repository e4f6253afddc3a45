// Chooses the heights of the marks' poles, so that no flag hides its neighbor's hold. Lengths are
// in the lettering's units, which `Body.trim_scale` turns into centimeters.
import ./caption { width_in_ems }
import ./marks { Mark }
import ./scene { Scene }

// A hold's words are level with the pennant, and far enough along to be clear of the frozen leg.
// They begin beyond the pennant's tip, so only the next mark can be in their way, not an earlier
// one.
pub const hold_indent = 24
pub const hold_font_size = 9

const row = 14  // the height of a pennant or of the words, with their outlines
const short_pole = 26
const tallest_pole = short_pole + 5 * row
const margin = 6.0

pub fn hold_words(mark: Mark) -> Text { "hold {mark.hold}" }

// Returns a height for each of the scene's marks.
pub fn pole_heights(scene: Scene) -> List<Int> {
  var heights = List.filled_by(scene.marks.size, turn => short_pole + turn % 2 * row)

  // A flag that's in the way of the words before it first ducks.
  for next in 1..heights.size {
    if height_to_clear(scene, heights, next) is not none { heights[next] = short_pole }
  }

  // If that isn't enough, the words go over it. In a long run of close marks the poles would grow
  // out of view, so words that are already well beneath the next pennant stay there.
  for next in reverse 1..heights.size {
    if height_to_clear(scene, heights, next) is some(height) and height <= tallest_pole {
      heights[next - 1] = height
    }
  }

  heights
}

// How tall the pole before `next` has to be for its words to pass over that flag. This is none if
// they miss it already, pole and all.
fn height_to_clear(scene: Scene, heights: [Int], next: Int) -> Int? {
  mark = scene.marks[next - 1]
  if mark.hold == 0 { return none }

  scale = scene.body.trim_scale()
  next_at = scene.marks[next].at
  words_end = F64(hold_indent) + F64(hold_font_size) * width_in_ems(hold_words(mark))
  if F64(next_at - mark.at) / scale >= words_end + margin { return none }

  rise = F64(scene.room.ground[next_at] - scene.room.ground[mark.at]) / scale
  if rise >= F64(heights[next - 1]) + margin { return none }

  next_top = (rise.ceil().to_int() else panic("a room's heights are bounded")) + heights[next]
  if heights[next - 1] < next_top + row { next_top + row } else { none }
}
