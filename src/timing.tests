import ./plan { Plan }
import ./samples { level }

// A mark at the third stride, whose usual frame is 48.
fn due_on(frame: Int) -> Plan {
  Plan(level(600, "\"marks\": [\{\"at\": 204, \"frame\": {frame}}], \"end\": 272"), 24)
}

fn lifts_and_landings(plan: Plan) -> List<(Int, Int)> {
  plan.steps.map(step => (step.lift_tick, step.land_tick))
}

test "a mark on its usual frame changes nothing" {
  expect lifts_and_landings(due_on(48)) == lifts_and_landings(Plan(level(600, `"end": 272`), 24))
}

test "the pause keeps its share of a slowed step, and the later steps are as usual" {
  expect lifts_and_landings(due_on(120)) == [(18, 48), (54, 84), (90, 120), (122, 132), (134, 144)]
}

test "the most hurried step has a tick's pause and swings for four" {
  expect lifts_and_landings(due_on(27))[..3] == [(13, 17), (18, 22), (23, 27)]
  trudging = `"styles": [{"from": 0, "style": "trudge"}], "marks": [{"at": 38, "frame": 18}]`
  expect lifts_and_landings(Plan(level(600, trudging), 24))[0] == (14, 18)
}

fn refusal(marks: Str) -> Text {
  _ = Plan(level(600, "\"marks\": [{marks}]"), 24) catch e { return e.message }
  "accepted"
}

test "a frame that's too early is refused, with the earliest that would do" {
  frame = each(0, 12, 26)
  expect refusal("\{\"at\": 204, \"frame\": {frame}}")
    == "marks[0]: frame {frame} is too early, and the earliest is 27"
}

test "the first along the floor is reported, and a hold on the mark before counts" {
  expect refusal(`{"at": 136, "frame": 1}, {"at": 68, "frame": 2}`)
    == "marks[1]: frame 2 is too early, and the earliest is 17"
  expect refusal(`{"at": 136, "frame": 40, "hold": 99}, {"at": 68, "frame": 50, "hold": 7}`)
    == "marks[0]: frame 40 is too early, and the earliest is 62"
}
