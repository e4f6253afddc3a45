// What all of the picture's words and trim share. They're laid out in the lettering's units, which
// are centimeters for a figure of the usual stature. `Body.trim_scale` fits them to the real one.
import ./scene { Scene }
import ./svg { number }

// Words that may cross something are outlined in the wall's color.
pub const outline_color = "#faf1de"
pub const outline_width = 3

// A transform to a point of the room, for drawing lettering and trim there.
pub fn trim_at(scene: Scene, x: F64, height: Int) -> Text {
  "translate({number(x)} {-height}) scale({scene.body.trim_scale().to_fixed(4)})"
}

// The viewer chooses the font, so this is a generous guess.
pub fn width_in_ems(text: Str) -> F64 { F64(text.char_list().sum(percent_of_an_em)) / 100.0 }

fn percent_of_an_em(c: Char) -> Int {
  if Int(c) is 0x2190..=0x2bff or Int(c) >= 0x1f000 { return 130 }  // symbols and emoji
  if c is 'A'..='Z' | 'm' | 'w' | '@' | '%' | '&' or Int(c) > 127 { 100 } else { 55 }
}
