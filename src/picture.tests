import ./samples { level }

// The values of each of the picture's animations, frame by frame.
fn animations(members: Str) -> List<List<Text>> {
  draw(Plan(level(2000, members), 24))
    .split_text(` values="`)
    .list()[1..]
    .map(rest => { rest.cut('"').0.split(';').map(value => "{value}") })
}

test "a hold repeats its footfall's frame in everything that moves, and changes no other" {
  plain = animations(`"marks": [{"at": 612}, {"at": 680}], "end": 680`)
  held = animations(`"marks": [{"at": 612, "hold": 30}, {"at": 680, "hold": 1}], "end": 680`)
  expect held.size == plain.size > 20
  for i, values in plain {
    expect held[i]
      == values[..120] + List.filled(30, values[120]) + values[120..=132] + values[132..]
  }
}
