fn refusal(source: Str) -> Text {
  _ = parse(source) catch e { return e.message }
  "accepted"
}

// The refusal of a level floor of 100 cm, with these other members.
fn refusal_with(members: Str) -> Text { refusal(`{"floor": [{"to": 100}], ` + members + "}") }

test "a floor is all that a scene needs" {
  scene = parse(`{"floor": [{"to": 100}]}`)
  expect scene.room.ground == List.filled(100, 0)
  expect scene.body == Body {} and scene.start == 0 and scene.styles.is_empty()
}

test "a section with steps is a flight of equal stairs, up or down" {
  ground = lay_floor([
    Section { to: 2, height: 10 },
    Section { to: 8, height: 40, steps: 3 },
    Section { to: 11, height: -1, steps: 2 },
  ])
  expect ground == [10, 10, 20, 20, 30, 30, 40, 40, 20, -1, -1]
}

type Few = Int where 1 <= it <= 40

test "a flight's treads, and its risers, differ by a centimeter at most" (
  steps: Few,
  spare_run: u8,
  spare_rise: u8,
  bottom: i16,
  goes_up: Bool,
) {
  height = Int(bottom) + (steps + Int(spare_rise)) * (if goes_up { 1 } else { -1 })
  ground = lay_floor([
    Section { to: 1, height: bottom },
    Section { to: 1 + steps + Int(spare_run), height, steps },
  ])
  edges = List.filled_by(ground.size - 1, x => x + 1).filter(x => ground[x] != ground[x - 1])
  expect edges.size == steps and edges[0] == 1
  for i, edge in edges {
    tread = (edges.get(i + 1) else ground.size) - edge
    riser = ground[edge] - ground[edge - 1]
    expect (tread * steps - (ground.size - 1)).abs() < steps
    expect (riser * steps - (height - Int(bottom))).abs() < steps
  }
}

test "sections at one height have no edge between them" {
  expect parse(`{"floor": [{"to": 50}, {"to": 100}]}`).room.is_foothold(40, 64)
}

test "styles may come in any order, and by either name" {
  scene = parse(
    `{"floor": [{"to": 99}], "styles": [{"from": 50, "style": "sneak"}, {"from": 9, "style": "walk"}]}`
  )
  expect scene.styles.map(change => (change.from, change.style)) == [(9, :stride), (50, :tiptoe)]
}

test "a floor that makes no sense is refused" {
  expect refusal(`{"floor": []}`) == "floor: needs at least one section"
  expect refusal(`{"floor": [{"to": 50}, {"to": 50}]}`) == "floor[1]: must end after 50"
  expect refusal(`{"floor": [{"to": 5, "steps": 6}]}`)
    == "floor[0]: has more steps than centimeters"
  expect refusal(`{"floor": [{"to": 100001}]}`) == `"floor[0].to": must be 1 to 100000`
}

test "a spot that makes no sense is refused" {
  expect refusal_with(`"forbidden": [{"from": 90, "to": 100}]`) == "accepted"
  expect refusal_with(`"forbidden": [{"from": 90, "to": 101}]`)
    == "forbidden[0]: goes past the floor's end at 100"
  expect refusal_with(`"forbidden": [{"from": 60, "to": 60}]`)
    == `"forbidden[0]": must end after it begins`
}

test "a style that makes no sense is refused" {
  expect refusal_with(`"styles": [{"from": 0, "style": "hop"}]`)
    == "styles[0]: must be stride, walk, trudge, tiptoe or sneak"
  expect refusal_with(`"styles": [{"from": 100, "style": "walk"}]`)
    == "styles[0]: goes past the floor's end at 100"
  expect refusal_with(`"styles": [{"from": 5, "style": "walk"}, {"from": 5, "style": "sneak"}]`)
    == "styles[1]: begins where another does"
}

test "the figure can't start on a spot, or off the floor" {
  expect refusal_with(`"forbidden": [{"from": 23, "to": 30}]`)
    == "start: the feet need clear, level floor from 0 to 24"
  expect refusal_with(`"start": 77`) == "start: the feet need clear, level floor from 77 to 101"
}

test "a misspelled member is refused, since a toy would go unnoticed" {
  expect refusal_with(`"forbiden": []`).contains("forbiden")
}

test "an end needs a foothold, and can't be before the start" {
  expect refusal_with(each(`"end": 0`, `"end": 76`, `"start": 9, "end": 9`)) == "accepted"
  expect refusal_with(`"start": 9, "end": 8`) == "end: is before the start at 9"
  expect refusal_with(`"end": -1`).contains("end")
  expect refusal_with(`"end": 77`) == "end: the feet need clear, level floor from 77 to 101"
  expect refusal_with(`"forbidden": [{"from": 63, "to": 70}], "end": 40`)
    == "end: the feet need clear, level floor from 40 to 64"
  expect refusal(`{"floor": [{"to": 50}, {"to": 100, "height": 1}], "end": 40}`)
    == "end: the feet need clear, level floor from 40 to 64"
}

test "marks may come in any order" {
  scene = parse(`{"floor": [{"to": 100}], "marks": [{"at": 76}, {"at": 1}, {"at": 30}]}`)
  expect scene.marks.map(mark => (mark.at, mark.index)) == [(1, 1), (30, 2), (76, 0)]
}

test "a mark needs a foothold of its own, after the start and no further than the end" {
  expect refusal_with(`"start": 9, "end": 11, "marks": [{"at": 11}, {"at": 10}]`) == "accepted"
  expect refusal_with("\"start\": 9, \"marks\": [\{\"at\": 20}, \{\"at\": {each(8, 9)}}]")
    == "marks[1]: must be after the start at 9"
  expect refusal_with(`"end": 11, "marks": [{"at": 12}]`) == "marks[0]: is beyond the end at 11"
  expect refusal_with(`"marks": [{"at": 40}, {"at": 20}, {"at": 40}]`)
    == "marks[2]: is where another mark is"
  expect refusal_with(`"marks": [{"at": 77}]`)
    == "marks[0]: the feet need clear, level floor from 77 to 101"
  expect refusal(
    `{"floor": [{"to": 600}], "forbidden": [{"name": "creaky board", "from": 300, "to": 340}], "marks": [{"at": 276}, {"at": 100}, {"at": 339}]}`
  ) == "marks[2]: the feet need clear, level floor from 339 to 363"
}

test "holds are from 0 to 100,000 frames, each and all together" {
  expect refusal_with(`"marks": [{"at": 1, "hold": 100000}, {"at": 2, "hold": 0}]`) == "accepted"
  expect refusal_with("\"marks\": [\{\"at\": 1, \"hold\": {each(-1, 100001)}}]")
    == `"marks[0].hold": must be 0 to 100000`
  expect refusal_with(`"marks": [{"at": 3, "hold": 100000}, {"at": 2, "hold": 1}, {"at": 1}]`)
    == "marks[1]: makes the holds add up to more than 100000"
}

test "a frame is from 0 to 100,000" {
  expect refusal_with(`"marks": [{"at": 1, "frame": 0}, {"at": 2, "frame": 100000}]`) == "accepted"
  expect refusal_with("\"marks\": [\{\"at\": 1, \"frame\": {each(-1, 100001)}}]")
    == `"marks[0].frame": must be 0 to 100000`
}

test "a scene's first fault is refused, in the order of floor, spots, styles, start, end and marks" {
  faults = [
    `"forbidden": [{"from": 90, "to": 101}]`,
    `"styles": [{"from": 0, "style": "hop"}]`,
    `"start": 77`,
    `"end": 78`,
    `"marks": [{"at": 79}, {"at": 0}]`,
  ].reversed()
  expect refusal("\{{faults.join(", ")}, \"floor\": []}").starts_with("floor:")
  for i, member in ["marks[0]", "end", "start", "styles[0]", "forbidden[0]"] {
    expect refusal_with(faults[..=i].join(", ")).starts_with("{member}:")
  }
}
