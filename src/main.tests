import server/scenarios { CommandResult, read_file, run_command }

const stair =
  `{"floor": [{"to": 100}, {"to": 160, "height": 10}], "styles": [{"from": 100, "style": "sneak"}]}`

const blocked = `{"floor": [{"to": 300}], "forbidden": [{"from": 92, "to": 200}]}`

const stair_footfalls = """
  frame,seconds,foot,style,x,height
  24,1.000,left,stride,66,0
  46,1.917,right,tiptoe,104,10
  68,2.833,left,tiptoe,136,10
  90,3.750,right,tiptoe,136,10

  """

fn with_tool(scene: fn()) {
  files = [("stair", stair), ("blocked", blocked), ("empty", `{"floor": []}`)]
  scenarios.run(main, autostart: false, files: files.map(x => (x.0, x.1.bytes)), scene)
}

fn failure(exit_code: u8, message: Str) -> CommandResult {
  CommandResult { exit_code, stderr: "footsteps: {message}\n" }
}

test "the footfalls are printed, or saved" with scenarios {
  with_tool(() => {
    expect run_command("stair -o svg") == CommandResult { stdout: stair_footfalls }
    expect run_command("stair -o svg --footfalls list") == CommandResult {}
    expect read_file("list") == stair_footfalls
  })
}

test "at a gap, the footfalls up to it are listed, at the chosen frame rate" with scenarios {
  with_tool(() => {
    expect run_command("blocked -o svg --fps 12") == CommandResult {
      exit_code: 1,
      stdout: "frame,seconds,foot,style,x,height\n12,1.000,left,stride,68,0\n18,1.500,right,stride,68,0\n",
      stderr: "footsteps: stopped at a gap from 92 to 200: too far to step\n",
    }
  })
}

test "bad input is refused" with scenarios {
  with_tool(() => {
    expect run_command("nowhere -o svg") == failure(2, `"nowhere": no such file or folder`)
    expect run_command("empty -o svg") == failure(2, "empty: floor: needs at least one section")
    expect run_command("stair -o svg --fps 0").exit_code == 2
  })
}

test "the picture is saved, even at a gap" with scenarios {
  with_tool(() => {
    _ = run_command("blocked -o svg")
    expect read_file("svg") == draw(Plan(parse(blocked), 24))
  })
}

test "no output overwrites the scene, or the other output" with scenarios {
  with_tool(() => {
    expect run_command("stair -o stair") == failure(2, "--out would overwrite the scene")
    expect run_command("stair -o new --footfalls ./new")
      == failure(2, "--footfalls would overwrite the picture")
    expect run_command("stair -o svg --footfalls ./stair")
      == failure(2, "--footfalls would overwrite the scene")
    expect read_file("stair") == stair
  })
}

test "an output that can't be saved is reported" with scenarios {
  with_tool(() => {
    expect run_command("stair -o no/svg") == failure(3, `"no/svg": no such file or folder`)
    expect run_command("stair -o svg --footfalls no/list")
      == failure(3, `"no/list": no such file or folder`)
  })
}
