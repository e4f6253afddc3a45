// Draws the flags at the marks and the end, so that no mark's flag hides its neighbor's hold.
// Lengths are in the lettering's units.
import markup
import ./lettering { outline_color, outline_width, trim_at, width_in_ems }
import ./marks { Mark }
import ./scene { Scene }
import ./svg { number }

const pennant_length = 17
const pennant_height = 11

// A hold's words are level with the pennant, and far enough along to be clear of the frozen leg.
// They begin beyond the pennant's tip, so only the next mark can be in their way, not an earlier
// one.
const hold_indent = pennant_length + 7
const hold_font_size = 9

const row = pennant_height + outline_width  // room for a pennant, or for the words beside it
const short_pole = 26
const tallest_pole = short_pole + 5 * row  // about hip height
const margin = 6.0                         // between a hold's words and the next pole

pub fn draw_flags(scene: Scene) -> Html {
  var flags = List<Html>()
  if scene.end is some(end) { flags.push(end_flag(scene, end)) }
  for i, height in pole_heights(scene) { flags.push(mark_flag(scene, scene.marks[i], height)) }

  Html.join(flags)
}

// A pennant where the heel belongs, and the hold's length.
fn mark_flag(scene: Scene, mark: Mark, pole_height: Int) -> Html {
  top = -pole_height
  label: Html = if mark.hold == 0 {
    ""
  } else {
    """
      <text x="{hold_indent}" y="{top + hold_font_size}" font-size="{hold_font_size}" text-anchor="start" stroke="{outline_color}" stroke-width="{outline_width}" paint-order="stroke">{hold_words(mark)}</text>
      """
  }

  """
    <g class="mark" transform="{trim_at(scene, F64(mark.at), scene.room.ground[mark.at])}" fill="#6a2c91"><path d="M0 0V{top}l{pennant_length} {number(F64(pennant_height) / 2.0)}L0 {top + pennant_height}" stroke="#6a2c91" stroke-width="1.2" stroke-linejoin="round"/>{label}</g>

    """
}

// A checkered flag. It flies above the marks' words, and backward, clear of the figure's legs.
fn end_flag(scene: Scene, end: Int) -> Html {
  """
    <g id="end" transform="{trim_at(scene, F64(end), scene.room.ground[end])}" fill="#33242c">
    <path d="M0 0V-60h-20v15H0" fill="#fff" stroke="#33242c" stroke-width="1.2" stroke-linejoin="round"/>
    <path d="M-20-60h5v15h-5zM-10-60h5v15h-5zM-20-55H0v5h-20z" fill-rule="evenodd"/>
    <text x="-10" y="-63" font-size="9" stroke="{outline_color}" stroke-width="{outline_width}" paint-order="stroke">end</text>
    </g>

    """
}

fn hold_words(mark: Mark) -> Text { "hold {mark.hold}" }

// Returns a height for each of the scene's marks.
fn pole_heights(scene: Scene) -> List<Int> {
  var heights = List.filled_by(scene.marks.size, turn => short_pole + turn % 2 * row)

  // A flag that's in the way of the words before it first ducks.
  for next in 1..heights.size {
    if height_to_clear(scene, heights, next) is not none { heights[next] = short_pole }
  }

  // If that isn't enough, the words go over it. In a long run of close marks the poles would grow
  // out of view, so words that are already well beneath the next pennant stay there.
  for next in reverse 1..heights.size {
    if height_to_clear(scene, heights, next) is some(height) and height <= tallest_pole {
      heights[next - 1] = height
    }
  }

  heights
}

// How tall the pole before `next` has to be for its words to pass over that flag. This is none if
// they miss it already, pole and all.
fn height_to_clear(scene: Scene, heights: [Int], next: Int) -> Int? {
  mark = scene.marks[next - 1]
  if mark.hold == 0 { return none }

  scale = scene.body.trim_scale()
  next_at = scene.marks[next].at
  words_end = F64(hold_indent) + F64(hold_font_size) * width_in_ems(hold_words(mark))
  if F64(next_at - mark.at) / scale >= words_end + margin { return none }

  rise = F64(scene.room.ground[next_at] - scene.room.ground[mark.at]) / scale
  if rise >= F64(heights[next - 1]) + margin { return none }

  next_top = (rise.ceil().to_int() else panic("a room's heights are bounded")) + heights[next]
  if heights[next - 1] < next_top + row { next_top + row } else { none }
}
