import codec
import sha256 { sha256 }
import server/scenarios { CommandResult, read_file, run_command }
import ./named_scenes {
  hold_going_downstairs, holds_going_upstairs, long_legs_at_the_far_wall, sneak_due_on,
}
import ./readback { animations }
import ./samples { footfall_list }

const stair =
  `{"floor": [{"to": 100}, {"to": 160, "height": 10}], "styles": [{"from": 100, "style": "sneak"}]}`

const blocked = `{"floor": [{"to": 300}], "forbidden": [{"from": 92, "to": 200}]}`

// Takes these steps on a machine that has a file named "scene".
fn with_scene(source: Str, steps: fn()) {
  scenarios.run(main, autostart: false, files: [("scene", source.bytes)], steps)
}

fn expect_run(source: Str, printed: CommandResult, options: Str = "") {
  with_scene(source, () => { expect run_command("scene -o svg {options}") == printed })
}

// These three are all that a run prints. The messages come without "footsteps: ".
fn crossed(rows: Str, messages: [Str] = []) -> CommandResult {
  stderr = messages.map(message => "footsteps: {message}\n").join("")
  CommandResult { stdout: footfall_list(rows), stderr }
}

fn stopped(rows: Str, messages: [Str]) -> CommandResult {
  CommandResult { ..crossed(rows, messages), exit_code: 1 }
}

fn failure(exit_code: u8, message: Str) -> CommandResult {
  CommandResult { exit_code, stderr: "footsteps: {message}\n" }
}

fn saved(file: Str) -> Text { read_file(file) else panic("the file wasn't saved") }

// A walk that gets across.

test "the footfalls are printed, or saved" with scenarios {
  printed = crossed(
    "24,1.000,left,stride,66,0 46,1.917,right,tiptoe,104,10 68,2.833,left,tiptoe,136,10 90,3.750,right,tiptoe,136,10"
  )
  with_scene(stair, () => {
    expect run_command("scene -o svg") == printed
    expect run_command("scene -o svg --footfalls list") == CommandResult {}
    expect saved("list") == printed.stdout
  })
}

test "no steps, a pit, the lowest frame rate and a mark on a stair are listed and drawn"
    with scenarios {
  (source, fps, rows, picture_digest) = each(
    (`{"floor": [{"to": 300}], "start": 50, "end": 50}`, 24, "", "88b6c56c95704f97"),
    (
      `{"floor": [{"to": 100}, {"to": 130, "height": -300}, {"to": 300}], "marks": [{"at": 68}], "end": 136}`,
      24,
      "24,1.000,left,stride,68,0 36,1.500,right,stride,136,0 48,2.000,left,stride,136,0",
      "f95ab5090143fbb5",
    ),
    (
      `{"floor": [{"to": 160}]}`,
      1,
      "6,6.000,left,stride,68,0 11,11.000,right,stride,136,0 16,16.000,left,stride,136,0",
      "9cea342201eac559",
    ),
    (
      `{"floor": [{"to": 90, "height": 45, "steps": 3}], "styles": [{"from": 0, "style": "trudge"}], "marks": [{"at": 33}]}`,
      24,
      "31,1.292,left,trudge,33,30 50,2.083,right,trudge,66,45 69,2.875,left,trudge,66,45",
      "21a0d9dc429840eb",
    ),
  )
  with_scene(source, () => {
    expect run_command("scene -o svg --fps {fps}") == crossed(rows)
    expect codec.hex(sha256(saved("svg"))).starts_with(picture_digest)
  })
}

test "a hold on the stairs delays the later footfalls, going down or up" with scenarios {
  expect_run(
    hold_going_downstairs,
    crossed(
      "24,1.000,left,stride,64,60 36,1.500,right,stride,100,45 60,2.500,left,stride,135,30 72,3.000,right,stride,164,15 84,3.500,left,stride,200,0 96,4.000,right,stride,259,0 108,4.500,left,stride,318,0 120,5.000,right,stride,376,0 132,5.500,left,stride,376,0"
    ),
  )
  expect_run(
    holds_going_upstairs,
    crossed(
      "24,1.000,left,stride,68,0 36,1.500,right,stride,149,0 48,2.000,left,stride,200,15 72,3.000,right,stride,235,30 204,8.500,left,stride,264,45 216,9.000,right,stride,300,60 228,9.500,left,stride,359,60 240,10.000,right,stride,418,60 252,10.500,left,stride,476,60 264,11.000,right,stride,476,60"
    ),
  )
}

test "a figure that's nearly all leg tiptoes up the last two stairs" with scenarios {
  expect_run(
    long_legs_at_the_far_wall,
    crossed(
      "34,1.417,left,tiptoe,299,0 56,2.333,right,tiptoe,598,0 78,3.250,left,tiptoe,897,0 100,4.167,right,tiptoe,1196,0 122,5.083,left,tiptoe,1494,0 144,6.000,right,tiptoe,1792,0 166,6.917,left,tiptoe,2090,0 188,7.833,right,tiptoe,2388,0 210,8.750,left,tiptoe,2686,0 232,9.667,right,tiptoe,2984,0 254,10.583,left,tiptoe,3000,250 276,11.500,right,tiptoe,3005,500 298,12.417,left,tiptoe,3005,500"
    ),
  )
}

// A walk that stops at a gap.

test "at a gap, the footfalls up to it are listed, at the chosen frame rate" with scenarios {
  expect_run(
    blocked,
    stopped("12,1.000,left,stride,68,0 18,1.500,right,stride,68,0", [
      "stopped at a gap from 92 to 200: too far to step",
      "in the way: forbidden[0] from 92 to 200",
    ]),
    "--fps 12",
  )
}

test "the picture is saved, even at a gap" with scenarios {
  with_scene(blocked, () => {
    _ = run_command("scene -o svg")
    expect read_file("svg") == draw(Plan(parse(blocked), 24))
  })
}

test "the first tread that's too short is in the way, going up or down" with scenarios {
  expect_run(
    `{"floor": [{"to": 200}, {"to": 486, "height": 260, "steps": 13}, {"to": 700, "height": 260}]}`,
    stopped(
      "24,1.000,left,stride,59,0 36,1.500,right,stride,118,0 48,2.000,left,stride,176,0 60,2.500,right,stride,176,0",
      [
        "stopped at a gap from 200 to 464: too high to step",
        "in the way: tread from 200 to 222, shorter than the foot of 24",
      ],
    ),
  )
  expect_run(
    `{"floor": [{"to": 200, "height": 136}, {"to": 424, "steps": 8}, {"to": 700}], "body": {"foot": 34}}`,
    stopped(
      "24,1.000,left,stride,83,136 36,1.500,right,stride,166,136 48,2.000,left,stride,166,136",
      [
        "stopped at a gap from 200 to 396: too far down to step",
        "in the way: tread from 200 to 228, shorter than the foot of 34",
      ],
    ),
  )
}

test "a board beyond a narrow pit is in the way" with scenarios {
  expect_run(
    `{"floor": [{"to": 200}, {"to": 230, "height": -100}, {"to": 600}], "forbidden": [{"name": "creaky board", "from": 230, "to": 330}]}`,
    stopped(
      "24,1.000,left,stride,59,0 36,1.500,right,stride,118,0 48,2.000,left,stride,176,0 60,2.500,right,stride,176,0",
      [
        "stopped at a gap from 200 to 200: too far down to step",
        "in the way: creaky board from 230 to 330",
      ],
    ),
  )
}

test "the spots that begin within a reach are listed along the floor" with scenarios {
  expect_run(
    `{"floor": [{"to": 600}], "forbidden": [{"name": "ball", "from": 296, "to": 310, "height": 14}, {"from": 295, "to": 300}, {"name": "rug", "from": 200, "to": 290}]}`,
    stopped(
      "24,1.000,left,stride,59,0 36,1.500,right,stride,118,0 48,2.000,left,stride,176,0 60,2.500,right,stride,176,0",
      [
        "stopped at a gap from 200 to 310: too far to step",
        "in the way: rug from 200 to 290",
        "in the way: forbidden[1] from 295 to 300",
      ],
    ),
  )
}

test "a spot comes before a tread that begins with it, and ends with the floor" with scenarios {
  expect_run(
    `{"floor": [{"to": 390}, {"to": 400, "height": 10}], "forbidden": [{"name": "doll", "from": 390, "to": 398, "height": 12}]}`,
    stopped(
      "24,1.000,left,stride,74,0 36,1.500,right,stride,147,0 48,2.000,left,stride,220,0 60,2.500,right,stride,293,0 72,3.000,left,stride,366,0 84,3.500,right,stride,366,0",
      [
        "stopped at a gap from 390 to 400: no foothold ahead",
        "in the way: doll from 390 to 398",
        "in the way: tread from 390 to 400, shorter than the foot of 24",
      ],
    ),
  )
}

test "nothing is listed at a bare wall" with scenarios {
  expect_run(
    `{"floor": [{"to": 200}, {"to": 400, "height": 41}]}`,
    stopped(
      "24,1.000,left,stride,59,0 36,1.500,right,stride,118,0 48,2.000,left,stride,176,0 60,2.500,right,stride,176,0",
      ["stopped at a gap from 200 to 200: too high to step"],
    ),
  )
}

test "a figure with a big head trudges right up to a wall" with scenarios {
  expect_run(
    `{"floor": [{"to": 200}, {"to": 400, "height": 60}], "body": {"head": 60}, "styles": [{"from": 0, "style": "trudge"}]}`,
    stopped(
      "31,1.292,left,trudge,36,0 50,2.083,right,trudge,71,0 69,2.875,left,trudge,106,0 88,3.667,right,trudge,141,0 107,4.458,left,trudge,176,0 126,5.250,right,trudge,176,0",
      ["stopped at a gap from 200 to 200: too high to step"],
    ),
  )
}

test "a mark that can't be reached is a gap, and has no say in the timing" with scenarios {
  expect_run(
    `{"floor": [{"to": 200}, {"to": 230, "height": -100}, {"to": 600}], "start": 40, "marks": [{"at": 108, "frame": 30}, {"at": 203, "frame": 31}]}`,
    stopped("30,1.250,left,stride,108,0 42,1.750,right,stride,176,0 54,2.250,left,stride,176,0", [
      "stopped at a gap from 200 to 200: too far down to step",
    ]),
  )
}

test "a gap that a mark causes reads like any other" with scenarios {
  expect_run(
    `{"floor": [{"to": 92}, {"to": 122, "height": -60}, {"to": 400}], "marks": [{"at": 95}]}`,
    stopped("24,1.000,left,stride,68,0 36,1.500,right,stride,68,0", [
      "stopped at a gap from 92 to 92: too far down to step",
    ]),
  )
}

// Skipped styles.

test "a style that's stepped over is reported, and a mark in its stretch cures it" with scenarios {
  members = `"floor": [{"to": 700}], "forbidden": [{"from": 300, "to": 340}], "styles": [{"from": 275, "style": "sneak"}, {"from": 345, "style": "walk"}]`
  expect_run(
    "\{{members}}",
    crossed(
      "24,1.000,left,stride,67,0 36,1.500,right,stride,134,0 48,2.000,left,stride,201,0 60,2.500,right,stride,268,0 72,3.000,left,stride,348,0 84,3.500,right,stride,414,0 96,4.000,left,stride,480,0 108,4.500,right,stride,546,0 120,5.000,left,stride,611,0 132,5.500,right,stride,676,0 144,6.000,left,stride,676,0",
      ["no heel lands in the tiptoe from 275 to 345"],
    ),
  )
  expect_run(
    "\{{members}, \"marks\": [\{\"at\": 342}]}",
    crossed(
      "24,1.000,left,stride,68,0 36,1.500,right,stride,136,0 48,2.000,left,stride,204,0 60,2.500,right,stride,271,0 82,3.417,left,tiptoe,342,0 94,3.917,right,stride,409,0 106,4.417,left,stride,476,0 118,4.917,right,stride,543,0 130,5.417,left,stride,610,0 142,5.917,right,stride,676,0 154,6.417,left,stride,676,0"
    ),
  )
}

test "a skipped style comes after a gap's lines, and one beyond the gap isn't told" with scenarios {
  expect_run(
    `{"floor": [{"to": 400}], "forbidden": [{"name": "creaky board", "from": 160, "to": 300}], "styles": [{"from": 110, "style": "walk"}, {"from": 90, "style": "trudge"}, {"from": 200, "style": "sneak"}, {"from": 220, "style": "walk"}]}`,
    stopped("24,1.000,left,stride,68,0 36,1.500,right,stride,136,0 48,2.000,left,stride,136,0", [
      "stopped at a gap from 160 to 300: too far to step",
      "in the way: creaky board from 160 to 300",
      "no heel lands in the trudge from 90 to 110",
    ]),
  )
}

test "a heel that lands where a stretch ends isn't in it" with scenarios {
  expect_run(
    `{"floor": [{"to": 228}], "styles": [{"from": 70, "style": "sneak"}, {"from": 136, "style": "walk"}], "marks": [{"at": 68}, {"at": 136}]}`,
    crossed(
      "24,1.000,left,stride,68,0 36,1.500,right,stride,136,0 48,2.000,left,stride,204,0 60,2.500,right,stride,204,0",
      ["no heel lands in the tiptoe from 70 to 136"],
    ),
  )
}

// Shooting on twos.

test "--twos pairs the picture's frames, and changes nothing else" with scenarios {
  // Every footfall here is on an even frame.
  (source, fps, printed) = each(
    (
      `{"floor": [{"to": 228}]}`,
      24,
      crossed(
        "24,1.000,left,stride,68,0 36,1.500,right,stride,136,0 48,2.000,left,stride,204,0 60,2.500,right,stride,204,0"
      ),
    ),
    (
      `{"floor": [{"to": 520}], "forbidden": [{"name": "rattle", "from": 108, "to": 122, "height": 9}, {"name": "toy box", "from": 380, "to": 460, "height": 45}], "styles": [{"from": 170, "style": "sneak"}], "marks": [{"at": 68, "frame": 22}, {"at": 204, "frame": 96, "hold": 30}], "end": 340}`,
      24,
      crossed(
        "22,0.917,left,stride,68,0 48,2.000,right,stride,146,0 96,4.000,left,tiptoe,204,0 148,6.167,right,tiptoe,250,0 170,7.083,left,tiptoe,295,0 192,8.000,right,tiptoe,340,0 214,8.917,left,tiptoe,340,0"
      ),
    ),
    (
      `{"floor": [{"to": 400}], "end": 136}`,
      60,
      crossed("60,1.000,left,stride,68,0 90,1.500,right,stride,136,0 120,2.000,left,stride,136,0"),
    ),
    (
      `{"floor": [{"to": 400}], "forbidden": [{"name": "creaky board", "from": 160, "to": 300}]}`,
      24,
      stopped("24,1.000,left,stride,68,0 36,1.500,right,stride,136,0 48,2.000,left,stride,136,0", [
        "stopped at a gap from 160 to 300: too far to step",
        "in the way: creaky board from 160 to 300",
      ]),
    ),
  )
  with_scene(source, () => {
    expect run_command("scene -o twos --fps {fps} --twos") == printed
    expect run_command("scene -o ones --fps {fps}") == printed
    expect animations(saved("twos")) == animations(saved("ones"))
      .map(ones => List.filled_by(ones.size, frame => ones[frame / 2 * 2]))

    expect run_command("--twos scene -o again --fps {fps} --footfalls list").stdout == ""
    expect saved("list") == printed.stdout and saved("again") == saved("twos")
  })
}

test "--twos takes no value, is in the help, and leaves a refusal as it is" with scenarios {
  with_scene(`{"floor": [{"to": 400}], "marks": [{"at": 204, "frame": 20}]}`, () => {
    expect run_command("scene -o svg --twos")
      == failure(2, "scene: marks[0]: frame 20 is too early, and the earliest is 27")
    expect read_file("svg") is none
  })

  with_scene(stair, () => {
    expect run_command("scene -o svg --twos=2").exit_code == 2
    expect read_file("svg") is none
    expect run_command("--help").stdout.contains("--twos ")
  })
}

// Refusals, and outputs that fail.

test "bad input is refused" with scenarios {
  expect_run(`{"floor": []}`, failure(2, "scene: floor: needs at least one section"))
  with_scene(stair, () => {
    expect run_command("nowhere -o svg") == failure(2, `"nowhere": no such file or folder`)
    expect run_command("scene -o svg --fps 0").exit_code == 2
  })
}

test "nothing is written if a frame is too early" with scenarios {
  with_scene(sneak_due_on(53), () => {
    expect run_command("scene -o svg --footfalls list")
      == failure(2, "scene: marks[0]: frame 53 is too early, and the earliest is 54")
    expect read_file("svg") is none and read_file("list") is none
  })
}

test "no output overwrites the scene, or the other output" with scenarios {
  with_scene(stair, () => {
    expect run_command("scene -o scene") == failure(2, "--out would overwrite the scene")
    expect run_command("scene -o new --footfalls ./new")
      == failure(2, "--footfalls would overwrite the picture")
    expect run_command("scene -o svg --footfalls ./scene")
      == failure(2, "--footfalls would overwrite the scene")
    expect read_file("scene") == stair
  })
}

test "an output that can't be saved is reported" with scenarios {
  with_scene(stair, () => {
    expect run_command("scene -o no/svg") == failure(3, `"no/svg": no such file or folder`)
    expect run_command("scene -o svg --footfalls no/list")
      == failure(3, `"no/list": no such file or folder`)
  })
}

test "a run that fails writes nothing, and leaves the scene as it was" with scenarios {
  (source, out, result) = each(
    (
      `{"floor": [{"to": 300}], "forbidden": [{"from": 10, "to": 30}], "end": 290, "marks": [{"at": 20}]}`,
      "svg",
      failure(2, "scene: start: the feet need clear, level floor from 0 to 24"),
    ),
    (
      `{"floor": [{"to": 300}], "forbiden": [{"from": 100, "to": 130}]}`,
      "svg",
      failure(2, "scene: line 1: forbiden isn't allowed here. Did you mean forbidden?"),
    ),
    (`{"floor": [{"to": 160}]}`, "./scene", failure(2, "--out would overwrite the scene")),
    (`{"floor": [{"to": 160}]}`, "no/svg", failure(3, `"no/svg": no such file or folder`)),
  )
  with_scene(source, () => {
    expect run_command("scene -o {out}") == result
    expect read_file("scene") == source and read_file("svg") is none and read_file("no/svg") is none
  })
}
