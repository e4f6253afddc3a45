// Lays out the words beside a gap's mark, between the figure and the edge of the view. Lengths are
// in the lettering's units, which `Body.trim_scale` turns into centimeters.
import ./body { usual_stature }
import ./clearance { past_the_toes }
import ./gap { Gap }
import ./lettering { width_in_ems }
import ./obstacles { obstacle_lines }
import ./scene { Scene }
import ./view { view_ahead }

pub data Line { text: Text, font_size: F64 }

fn Line.width(self) -> F64 { width_in_ems(@text) * @font_size }

// The words begin `indent` past the toes, and all end by `end`. `lines` go beneath the reason.
pub data Caption { heading: Line, reason: Line, lines: List<Line>, indent: F64, end: F64 }

const max_lines = 3
const usual_indent = 48.0
const usual_font_size = 10.0
const camera_lag = 0.2  // how far the camera can still be behind at the last footfall, in legs
const margin = 10.0

pub fn Caption.of(scene: Scene, gap: Gap) -> Caption {
  size = if gap.to > gap.from { "gap of {gap.to - gap.from} cm" } else { "gap" }
  heading = Line { text: size, font_size: 15.0 }
  reason = Line { text: gap.reason.message, font_size: 12.0 }

  body = scene.body
  indent = max(past_the_toes(body) / body.trim_scale(), usual_indent)
  view_past_toes =
    view_ahead(usual_stature) - (F64(body.foot) + F64(body.leg) * camera_lag) / body.trim_scale()
  space = view_past_toes - indent - margin
  var lines = List<Line>(), width = max(heading.width(), reason.width())
  for text in obstacle_lines(scene, gap).first_items(max_lines) {
    line = Line { text, font_size: min(space / width_in_ems(text), usual_font_size) }
    width = max(width, line.width())
    lines.push(line)
  }

  Caption { heading, reason, lines, indent, end: indent + width + margin }
}
