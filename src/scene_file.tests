import ./samples { refusal, refusal_with }

test "a floor is all that a scene needs" {
  scene = parse(`{"floor": [{"to": 100}]}`)
  expect scene.room.ground == List.filled(100, 0)
  expect scene.body == Body {} and scene.start == 0 and scene.styles.is_empty()
}

test "a section with steps is a flight of equal stairs, up or down" {
  ground = lay_floor([
    Section { to: 2, height: 10 },
    Section { to: 8, height: 40, steps: 3 },
    Section { to: 11, height: -1, steps: 2 },
  ])
  expect ground == [10, 10, 20, 20, 30, 30, 40, 40, 20, -1, -1]
}

type Few = Int where 1 <= it <= 40

test "a flight's treads, and its risers, differ by a centimeter at most" (
  steps: Few,
  spare_run: u8,
  spare_rise: u8,
  bottom: i16,
  goes_up: Bool,
) {
  height = Int(bottom) + (steps + Int(spare_rise)) * (if goes_up { 1 } else { -1 })
  ground = lay_floor([
    Section { to: 1, height: bottom },
    Section { to: 1 + steps + Int(spare_run), height, steps },
  ])
  edges = List.filled_by(ground.size - 1, x => x + 1).filter(x => ground[x] != ground[x - 1])
  expect edges.size == steps and edges[0] == 1
  for i, edge in edges {
    tread = (edges.get(i + 1) else ground.size) - edge
    riser = ground[edge] - ground[edge - 1]
    expect (tread * steps - (ground.size - 1)).abs() < steps
    expect (riser * steps - (height - Int(bottom))).abs() < steps
  }
}

test "sections at one height have no edge between them" {
  expect parse(`{"floor": [{"to": 50}, {"to": 100}]}`).room.is_foothold(40, 64)
}

test "styles may come in any order, and by either name" {
  scene = parse(
    `{"floor": [{"to": 99}], "styles": [{"from": 50, "style": "sneak"}, {"from": 9, "style": "walk"}]}`
  )
  expect scene.styles.map(change => (change.from, change.style)) == [(9, :stride), (50, :tiptoe)]
}

test "a floor that makes no sense is refused" {
  expect refusal(`{"floor": []}`) == "floor: needs at least one section"
  expect refusal(`{"floor": [{"to": 50}, {"to": 50}]}`) == "floor[1]: must end after 50"
  expect refusal(`{"floor": [{"to": 5, "steps": 6}]}`)
    == "floor[0]: has more steps than centimeters"
  expect refusal(`{"floor": [{"to": 100001}]}`) == `"floor[0].to": must be 1 to 100000`
}

test "a spot that makes no sense is refused" {
  expect refusal_with(`"forbidden": [{"from": 90, "to": 100}]`) == "accepted"
  expect refusal_with(`"forbidden": [{"from": 90, "to": 101}]`)
    == "forbidden[0]: goes past the floor's end at 100"
  expect refusal_with(`"forbidden": [{"from": 60, "to": 60}]`)
    == `"forbidden[0]": must end after it begins`
}

test "a style that makes no sense is refused" {
  expect refusal_with(`"styles": [{"from": 0, "style": "hop"}]`)
    == "styles[0]: must be stride, walk, trudge, tiptoe or sneak"
  expect refusal_with(`"styles": [{"from": 100, "style": "walk"}]`)
    == "styles[0]: goes past the floor's end at 100"
  expect refusal_with(`"styles": [{"from": 5, "style": "walk"}, {"from": 5, "style": "sneak"}]`)
    == "styles[1]: begins where another does"
}

test "a misspelled member is refused, since a toy would go unnoticed" {
  expect refusal_with(`"forbiden": []`).contains("forbiden")
}

test "a frame is from 0 to 100,000" {
  expect refusal_with(`"marks": [{"at": 1, "frame": 0}, {"at": 2, "frame": 100000}]`) == "accepted"
  expect refusal_with("\"marks\": [\{\"at\": 1, \"frame\": {each(-1, 100001)}}]")
    == `"marks[0].frame": must be 0 to 100000`
}

test "a scene's first fault is refused, in the order of floor, spots, styles, start, end and marks" {
  faults = [
    `"forbidden": [{"from": 90, "to": 101}]`,
    `"styles": [{"from": 0, "style": "hop"}]`,
    `"start": 77`,
    `"end": 78`,
    `"marks": [{"at": 79}, {"at": 0}]`,
  ].reversed()
  expect refusal("\{{faults.join(", ")}, \"floor\": []}").starts_with("floor:")
  for i, member in ["marks[0]", "end", "start", "styles[0]", "forbidden[0]"] {
    expect refusal_with(faults[..=i].join(", ")).starts_with("{member}:")
  }
}
