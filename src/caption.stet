// Lays out the words beside a gap's mark, between the figure and the edge of the view. Lengths are
// in the lettering's units, which `Body.trim_scale` turns into centimeters.
import ./body { Body }
import ./gap { Gap }
import ./obstacles { obstacle_lines }
import ./scene { Scene }

pub data Line { text: Text, font_size: F64 }

// The words begin `indent` past the toes. `lines` go beneath the reason, and end by `end`.
pub data Caption { indent: F64, lines: List<Line> = [], end: F64 = 0.0 }

const max_lines = 3
const usual_indent = 48.0
const usual_font_size = 10.0
const view_past_heel = 486.0  // what the camera shows ahead of a figure that it's following
const margin = 10.0

pub fn Caption.of(scene: Scene, gap: Gap) -> Caption {
  texts = obstacle_lines(scene, gap)
  if texts.is_empty() { return Caption { indent: usual_indent } }

  body = scene.body
  indent = max(past_the_toes(body) / body.trim_scale(), usual_indent)
  space = view_past_heel - F64(body.foot) / body.trim_scale() - indent - margin
  var lines = List<Line>(), width = 0.0
  for text in texts.first_items(max_lines) {
    ems = width_in_ems(text)
    font_size = min(space / ems, usual_font_size)
    width = max(width, ems * font_size)
    lines.push(Line { text, font_size })
  }

  Caption { indent, lines, end: indent + width + margin }
}

// No part of the figure gets this many centimeters past its last foothold, even as it stoops or
// raises a knee. The hips stop short of the middle of the foot.
fn past_the_toes(body: Body) -> F64 {
  torso = F64(body.torso)
  past_the_neck = max(max(F64(body.arm), F64(body.head) * 1.8), torso * 0.4)
  max(torso * 0.5 + past_the_neck, F64(body.leg) * 0.6) - F64(body.foot) / 2.0
}

// The viewer chooses the font, so this is a generous guess.
pub fn width_in_ems(text: Str) -> F64 {
  wide = text.char_list().count(c => c is 'A'..='Z' | 'm' | 'w' or Int(c) > 127)
  F64(wide) + F64(text.char_count() - wide) * 0.55
}
