import ./named_scenes { sneak_due_on }
import ./plan { FrameRate }
import ./samples { footfall_list }
import ./scene_file { parse }

fn listed(source: Str, fps: FrameRate = 24) -> Text { footfalls_csv(Plan(parse(source), fps)) }

test "the footfalls over toys that touch or overlap" {
  touching = `{"floor": [{"to": 500}], "forbidden": [{"name": "wooden train", "from": 150, "to": 175, "height": 12}, {"name": "ball", "from": 380, "to": 395, "height": 15}, {"name": "creaky board", "from": 175, "to": 200}]}`
  expect listed(touching) == footfall_list(
    "24,1.000,left,stride,59,0 36,1.500,right,stride,118,0 50,2.083,left,stride,206,0 64,2.667,right,stride,273,0 76,3.167,left,stride,339,0 90,3.750,right,stride,408,0 104,4.333,left,stride,476,0 116,4.833,right,stride,476,0"
  )

  overlapping = `{"floor": [{"to": 500}], "forbidden": [{"name": "block", "from": 160, "to": 172, "height": 10}, {"name": "drum", "from": 150, "to": 185, "height": 25}]}`
  expect listed(overlapping) == footfall_list(
    "24,1.000,left,stride,57,0 36,1.500,right,stride,113,0 51,2.125,left,stride,194,0 66,2.750,right,stride,265,0 78,3.250,left,stride,336,0 90,3.750,right,stride,406,0 102,4.250,left,stride,476,0 114,4.750,right,stride,476,0"
  )
}

test "both heels finish at the end" {
  source = `{"floor": [{"to": 400}], "forbidden": [{"name": "toy box", "from": 350, "to": 400, "height": 45}], "end": 204}`
  expect listed(source) == footfall_list(
    "24,1.000,left,stride,68,0 36,1.500,right,stride,136,0 48,2.000,left,stride,204,0 60,2.500,right,stride,204,0"
  )
}

test "a hold delays the later footfalls, and one at the end comes before the closing step" {
  source = `{"floor": [{"to": 600}], "marks": [{"at": 120, "hold": 30}, {"at": 256, "hold": 7}], "end": 256}`
  expect listed(source) == footfall_list(
    "24,1.000,left,stride,60,0 36,1.500,right,stride,120,0 78,3.250,left,stride,188,0 90,3.750,right,stride,256,0 109,4.542,left,stride,256,0"
  )
}

test "a mark's footfall is on its frame, at the run's rate" {
  source = `{"floor": [{"to": 600}], "marks": [{"at": 204, "frame": 62, "hold": 5}], "end": 340}`
  expect listed(source, fps: 25) == footfall_list(
    "29,1.160,left,stride,68,0 45,1.800,right,stride,136,0 62,2.480,left,stride,204,0 80,3.200,right,stride,272,0 93,3.720,left,stride,340,0 106,4.240,right,stride,340,0"
  )
}

test "steps share the time that the holds leave, in proportion to their usual lengths" {
  expect listed(sneak_due_on(120)) == footfall_list(
    "20,0.833,left,stride,68,0 39,1.625,right,stride,136,0 84,3.500,left,tiptoe,185,0 120,5.000,right,tiptoe,234,0 142,5.917,left,tiptoe,234,0"
  )

  over_a_drum = `{"floor": [{"to": 600}], "forbidden": [{"name": "drum", "from": 100, "to": 120, "height": 20}], "marks": [{"at": 68}, {"at": 136}, {"at": 204, "frame": 30}], "end": 204}`
  expect listed(over_a_drum) == footfall_list(
    "17,0.708,left,stride,68,0 23,0.958,right,stride,136,0 30,1.250,left,stride,204,0 42,1.750,right,stride,204,0"
  )
}
