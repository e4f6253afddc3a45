import ./samples { level }

// The heels land at 68, 136 and 204, if they start at 0. Every style is a walk.
fn lines_for(froms: [Int], members: Str = `"start": 0`) -> List<Text> {
  styles = froms.map(from => "\{\"from\": {from}, \"style\": \"walk\"}").join(", ")
  skipped_style_lines(Plan(level(228, "\"styles\": [{styles}], {members}"), 24))
}

test "each entry has a stretch of its own, even beside one of the same style" {
  expect lines_for([100, 69, 68, 136])
    == ["no heel lands in the stride from 69 to 100", "no heel lands in the stride from 100 to 136"]
}

test "the stride before the first style, and the last style, are never reported" {
  expect lines_for([each(10, 150, 220)]).is_empty()
}

test "a stretch counts if it ends after the start, and standing in it isn't a footfall" {
  expect lines_for([0, 68, 69], `"start": 68`) == ["no heel lands in the stride from 68 to 69"]
}

test "a stretch counts if it ends no further than the last footfall" {
  expect lines_for([150, 204]) == ["no heel lands in the stride from 150 to 204"]
  expect lines_for([205, 210]).is_empty()
  expect lines_for([0, 10], `"end": 0`).is_empty()
}
