import ./samples { level }

// The values of each of the picture's animations, frame by frame.
fn animations(members: Str, is_on_twos: Bool = false) -> List<List<Text>> {
  draw(Plan(level(2000, members), 24), is_on_twos)
    .split_text(` values="`)
    .list()[1..]
    .map(rest => { rest.cut('"').0.split(';').map(value => "{value}") })
}

test "a hold repeats its footfall's frame in everything that moves, and changes no other" {
  plain = animations(`"marks": [{"at": 612}, {"at": 680}], "end": 680`)
  held = animations(`"marks": [{"at": 612, "hold": 30}, {"at": 680, "hold": 1}], "end": 680`)
  expect held.size == plain.size > 20
  for i, values in plain {
    expect held[i]
      == values[..120] + List.filled(30, values[120]) + values[120..=132] + values[132..]
  }
}

test "on twos, everything that moves shows the drawings of the even frames" {
  ones = animations(`"end": 680`)
  twos = animations(`"end": 680`, is_on_twos: true)
  expect twos.size == ones.size > 20 and ones[0].size == 187
  for i, values in ones {
    expect twos[i] == List.filled_by(187, frame => values[frame / 2 * 2])
  }
}

test "on twos, a footfall on an odd frame begins a drawing in everything that moves" {
  members = `"marks": [{"at": 612, "frame": 121}], "end": 680`
  ones = animations(members)
  twos = animations(members, is_on_twos: true)
  for i, values in ones {
    expect twos[i][118..124] == [118, 118, 120, 121, 121, 123].map(frame => values[frame])
  }
}
