import ./samples { refusal, refusal_with }
import ./scene_file { parse }

test "the figure can't start on a spot, or off the floor" {
  expect refusal_with(`"forbidden": [{"from": 23, "to": 30}]`)
    == "start: the feet need clear, level floor from 0 to 24"
  expect refusal_with(`"start": 77`) == "start: the feet need clear, level floor from 77 to 101"
}

test "an end needs a foothold, and can't be before the start" {
  expect refusal_with(each(`"end": 0`, `"end": 76`, `"start": 9, "end": 9`)) == "accepted"
  expect refusal_with(`"start": 9, "end": 8`) == "end: is before the start at 9"
  expect refusal_with(`"end": -1`).contains("end")
  expect refusal_with(`"end": 77`) == "end: the feet need clear, level floor from 77 to 101"
  expect refusal_with(`"forbidden": [{"from": 63, "to": 70}], "end": 40`)
    == "end: the feet need clear, level floor from 40 to 64"
  expect refusal(`{"floor": [{"to": 50}, {"to": 100, "height": 1}], "end": 40}`)
    == "end: the feet need clear, level floor from 40 to 64"
}

test "marks may come in any order" {
  scene = parse(`{"floor": [{"to": 100}], "marks": [{"at": 76}, {"at": 1}, {"at": 30}]}`)
  expect scene.marks.map(mark => (mark.at, mark.index)) == [(1, 1), (30, 2), (76, 0)]
}

test "a mark needs a foothold of its own, after the start and no further than the end" {
  expect refusal_with(`"start": 9, "end": 11, "marks": [{"at": 11}, {"at": 10}]`) == "accepted"
  expect refusal_with("\"start\": 9, \"marks\": [\{\"at\": 20}, \{\"at\": {each(8, 9)}}]")
    == "marks[1]: must be after the start at 9"
  expect refusal_with(`"end": 11, "marks": [{"at": 12}]`) == "marks[0]: is beyond the end at 11"
  expect refusal_with(`"marks": [{"at": 40}, {"at": 20}, {"at": 40}]`)
    == "marks[2]: is where another mark is"
  expect refusal_with(`"marks": [{"at": 77}]`)
    == "marks[0]: the feet need clear, level floor from 77 to 101"
  expect refusal(
    `{"floor": [{"to": 600}], "forbidden": [{"name": "creaky board", "from": 300, "to": 340}], "marks": [{"at": 276}, {"at": 100}, {"at": 339}]}`
  ) == "marks[2]: the feet need clear, level floor from 339 to 363"
}

test "holds are from 0 to 100,000 frames, each and all together" {
  expect refusal_with(`"marks": [{"at": 1, "hold": 100000}, {"at": 2, "hold": 0}]`) == "accepted"
  expect refusal_with("\"marks\": [\{\"at\": 1, \"hold\": {each(-1, 100001)}}]")
    == `"marks[0].hold": must be 0 to 100000`
  expect refusal_with(`"marks": [{"at": 3, "hold": 100000}, {"at": 2, "hold": 1}, {"at": 1}]`)
    == "marks[1]: makes the holds add up to more than 100000"
}
