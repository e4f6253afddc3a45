import ./readback { animations }
import ./samples { level }

fn picture(members: Str, is_on_twos: Bool = false) -> Text {
  draw(Plan(level(2000, members), 24), is_on_twos)
}

test "a hold repeats its footfall's frame in everything that moves, and changes no other" {
  plain = animations(picture(`"marks": [{"at": 612}, {"at": 680}], "end": 680`))
  held =
    animations(picture(`"marks": [{"at": 612, "hold": 30}, {"at": 680, "hold": 1}], "end": 680`))
  expect held.size == plain.size > 20
  for i, values in plain {
    expect held[i]
      == values[..120] + List.filled(30, values[120]) + values[120..=132] + values[132..]
  }
}

test "on twos, everything that moves shows the drawings of the even frames" {
  ones = animations(picture(`"end": 680`))
  twos = animations(picture(`"end": 680`, is_on_twos: true))
  expect twos.size == ones.size > 20 and ones[0].size == 187
  for i, values in ones {
    expect twos[i] == List.filled_by(187, frame => values[frame / 2 * 2])
  }
}

test "on twos, a footfall on an odd frame begins a drawing in everything that moves" {
  members = `"marks": [{"at": 612, "frame": 121}], "end": 680`
  ones = animations(picture(members))
  twos = animations(picture(members, is_on_twos: true))
  for i, values in ones {
    expect twos[i][118..124] == [118, 118, 120, 121, 121, 123].map(frame => values[frame])
  }
}
