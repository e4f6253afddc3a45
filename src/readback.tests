// Reads an SVG's animations back, for the tests of several modules.

// The values of each animation, frame by frame.
pub fn animations(svg: Str) -> List<List<Text>> {
  svg.split_text(` values="`)
    .list()[1..]
    .map(rest => { rest.cut('"').0.split(';').map(value => "{value}") })
}

// The values of the first animation after this id.
pub fn animation_of(svg: Str, id: Str) -> List<Text> {
  (_, some(rest)) = svg.cut_text("id=\"{id}\"") else panic("no such id")
  animations(rest)[0]
}
