import ./samples { level }

// The frame whose drawing is shown on twos, on each frame from `first` up to `end`.
fn Plan.drawings(self, first: Size, end: Size) -> List<Int> {
  List.filled_by(end - first, i => @on_twos(first + i))
}

test "on twos, the pairs start again at each footfall" {
  plan = Plan(level(160, `"marks": [{"at": 68, "frame": 17}, {"at": 136, "frame": 22}]`), 24)
  expect plan.drawings(0, 4) == [0, 0, 2, 2]
  expect plan.drawings(14, 26) == [14, 14, 16, 17, 17, 19, 19, 21, 22, 22, 24, 24]
}

test "on twos, a figure with nowhere to go is drawn on the even frames" {
  plan = Plan(level(200, `"end": 0`), 1)
  expect plan.drawings(0, plan.frame_count()) == [0, 0, 2]
}

test "on twos, a hold takes up an odd frame, so that no drawing is seen for just one" {
  (hold, next, shown) = each(
    (1, 26, [18, 18, 19, 19, 21, 21, 23, 23, 25]),
    (2, 26, [18, 18, 18, 18, 20, 20, 22, 22, 24]),
    (1, 25, [18, 18, 18, 20, 20, 22, 22, 24, 24]),
    (2, 27, [18, 18, 18, 19, 19, 21, 21, 23, 23]),
  )
  marks = "\{\"at\": 68, \"frame\": 18, \"hold\": {hold}}, \{\"at\": 136, \"frame\": {next}}"
  plan = Plan(level(160, "\"marks\": [{marks}]"), 24)
  expect plan.drawings(18, 27).map(frame => plan.tick_shown(frame)) == shown[..]
}
