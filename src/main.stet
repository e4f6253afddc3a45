// The command: reads a scene, plans the walk and writes the results.
import cli
import file_details { resolve_link }
import io
import system
import ./footfalls { footfalls_csv }
import ./obstacles { obstacle_lines }
import ./picture { draw }
import ./plan { FrameRate, Plan }
import ./scene { InvalidScene }
import ./scene_file { parse }
import ./skipped { skipped_style_lines }

// Plans a jester's footsteps across the room that SCENE describes in JSON.
data Options {
  scene: cli.File,
  out: cli.File,         // save the animated SVG here
  footfalls: cli.File?,  // save the list of footfalls here, and don't print it
  fps: FrameRate = 24,   // frames per second
  twos: Bool,            // show each drawing for two frames, and keep each footfall on its frame
}

Options is cli.Cli { scene as "SCENE", out as "-o --out" }

const stopped_at_gap: u8 = 1
const bad_input: u8 = 2
const write_failed: u8 = 3

fn main() -> u8 {
  options = cli.read<Options>("footsteps") catch e { return cli.report(e) }
  plan = read_plan(options) catch e {
    return match e {
      io.Error(problem) => report(bad_input, "{problem}")
      InvalidScene(invalid) => report(bad_input, "{options.scene.text()}: {invalid.message}")
      Overwrite(overwrite) => report(bad_input, overwrite.message)
    }
  }

  write_results(options, plan) catch e { return report(write_failed, "{e}") }

  // These don't go through `report`, which would cut a long name's line short.
  for line in gap_lines(plan) + skipped_style_lines(plan) { io.print_error("footsteps: {line}") }

  if plan.gap is none { 0 } else { stopped_at_gap }
}

fn gap_lines(plan: Plan) -> List<Text> {
  gap = plan.gap else return []
  ["stopped at a gap from {gap.from} to {gap.to}: {gap.reason.message}"]
    + obstacle_lines(plan.scene, gap)
}

data Overwrite { message: Text }

fn read_plan(options: Options) -> Plan {
  source = io.read(options.scene.path())
  check_outputs(options)
  Plan(parse(source), options.fps)
}

fn check_outputs(options: Options) {
  scene = options.scene.path()
  picture = options.out.path()
  if would_overwrite(picture, scene) {
    fail Overwrite { message: "--out would overwrite the scene" }
  }

  list: Path = options.footfalls?.path() else "/dev/stdout"
  list_name = if options.footfalls is none { "the printed list" } else { "--footfalls" }
  if would_overwrite(list, scene) {
    fail Overwrite { message: "{list_name} would overwrite the scene" }
  }

  if would_overwrite(list, picture) {
    fail Overwrite { message: "{list_name} would overwrite the picture" }
  }
}

fn would_overwrite(output: Path, other: Path) -> Bool {
  match (io.stat(output), io.stat(other)) {
    // A terminal or /dev/null keeps nothing, so it can be shared.
    (some(a), some(b)) => a.is_same_file(b) and a.kind is not :char_device
    (none, none) => {
      // A save follows a link even if it leads to nothing yet.
      a = resolve_link(output)
      b = resolve_link(other)
      io.is_within(a, b) and io.is_within(b, a)
    }
    else => false
  }
}

fn write_results(options: Options, plan: Plan) {
  io.save_or_print(options.out.path(), add => add(draw(plan, options.twos)))
  io.save_or_print(options.footfalls?.path(), add => add(footfalls_csv(plan)))
}

fn report(exit_code: u8, message: Str) -> u8 {
  io.report(exit_code, "footsteps: {system.unquoted_line(message)}")
}
