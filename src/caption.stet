// Draws a gap as a red band, with a caption above it that fits between the figure and the edge of
// the view. Lengths are in the lettering's units, from the toes, and y points down.
import markup
import ./body { Body, usual_stature }
import ./clearance { past_the_toes }
import ./gap { Gap }
import ./lettering { outline_color, outline_width, trim_at, width_in_ems }
import ./obstacles { obstacle_lines }
import ./scene { Scene }
import ./svg { number }
import ./view { view_ahead }

const band_top = -120
const band_bottom = 8
const least_band_width = 6.0  // so that it shows even at a sheer wall

const heading_font_size = 15.0
const reason_font_size = 12.0
const usual_font_size = 10.0
const max_lines = 3

const last_baseline = band_top - 8
const line_spacing = 13
const heading_spacing = 14

const usual_indent = 48.0
const margin = 10.0     // between the words and the edge of the view
const camera_lag = 0.2  // how far the camera can still be behind at the last footfall, in legs

data Line { text: Text, font_size: F64, baseline: Int }

fn Line.width(self) -> F64 { width_in_ems(@text) * @font_size }

// The words begin at `indent`, and all end by `end`. `lines` go beneath the reason.
pub type Caption {
  heading: Line,
  reason: Line,
  lines: List<Line>,
  indent: F64,
  pub readonly end: F64,
}

pub fn Caption.of(scene: Scene, gap: Gap) -> Caption {
  body = scene.body
  indent = max(past_the_toes(body) / body.trim_scale(), usual_indent)
  space = view_past_toes(body) - indent - margin
  texts = obstacle_lines(scene, gap)
  line_count = min(texts.size, max_lines)

  // The last line stays just above the band, so the others move up to make room.
  reason = Line {
    text: gap.reason.message,
    font_size: reason_font_size,
    baseline: last_baseline - line_spacing * line_count,
  }

  heading = Line {
    text: if gap.to > gap.from { "gap of {gap.to - gap.from} cm" } else { "gap" },
    font_size: heading_font_size,
    baseline: reason.baseline - heading_spacing,
  }

  lines = List.filled_by(line_count, i => Line {
    text: texts[i],
    font_size: min(space / width_in_ems(texts[i]), usual_font_size),
    baseline: reason.baseline + line_spacing * (i + 1),
  })

  var width = max(heading.width(), reason.width())
  for line in lines { width = max(width, line.width()) }

  Caption { heading, reason, lines, indent, end: indent + width + margin }
}

// The least that a panning camera shows beyond the toes, from the last footfall on.
fn view_past_toes(body: Body) -> F64 {
  view_ahead(usual_stature) - (F64(body.foot) + F64(body.leg) * camera_lag) / body.trim_scale()
}

pub fn draw_gap(scene: Scene, gap: Gap) -> Html {
  width = max(F64(gap.to - gap.from) / scene.body.trim_scale(), least_band_width)
  """
    <g id="gap" transform="{trim_at(scene, F64(gap.from), scene.room.ground[gap.from - 1])}" fill="#d3202f">
    <rect y="{band_top}" width="{number(width)}" height="{band_bottom - band_top}" fill-opacity=".16" stroke="#d3202f" stroke-width="1.5" stroke-dasharray="6 4"/>
    {Caption.of(scene, gap).draw()}
    </g>

    """
}

fn Caption.draw(self) -> Html {
  x = number(@indent)
  lines = Html.join(@lines.map(line => line.draw(x)))
  """
    <g text-anchor="start" stroke="{outline_color}" stroke-width="{outline_width}" paint-order="stroke">
    <text x="{x}" y="{@heading.baseline}" font-size="{number(@heading.font_size)}" font-weight="bold">{@heading.text}</text>
    {@reason.draw(x)}{lines}</g>
    """
}

fn Line.draw(self, x: Str) -> Html {
  """
    <text x="{x}" y="{@baseline}" font-size="{number(@font_size, places: 4)}">{@text}</text>

    """
}
