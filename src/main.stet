// The command: reads a scene, plans the walk and writes the results.
import cli
import io
import system
import ./footfalls { footfalls_csv }
import ./picture { draw }
import ./plan { FrameRate, Plan }
import ./scene { InvalidScene, parse }

// Plans a jester's footsteps across the room that SCENE describes in JSON.
data Options {
  scene: cli.File,
  out: cli.File,         // save the animated SVG here
  footfalls: cli.File?,  // save the list of footfalls here, and don't print it
  fps: FrameRate = 24,   // frames per second
}

Options is cli.Cli { scene as "SCENE", out as "-o --out" }

const stopped_at_gap: u8 = 1
const bad_input: u8 = 2
const write_failed: u8 = 3

fn main() -> u8 {
  options = cli.read<Options>("footsteps") catch e { return cli.report(e) }
  plan = read_plan(options) catch e {
    return match e {
      io.Error(problem) => report(bad_input, "{problem}")
      InvalidScene(invalid) => report(bad_input, "{options.scene.text()}: {invalid.message}")
      Overwrite(overwrite) => report(bad_input, overwrite.message)
    }
  }

  write_results(options, plan) catch e { return report(write_failed, "{e}") }

  gap = plan.gap else return 0
  report(stopped_at_gap, "stopped at a gap from {gap.from} to {gap.to}: {gap.reason.message}")
}

data Overwrite { message: Text }

fn read_plan(options: Options) -> Plan {
  source = io.read(options.scene.path())
  check_outputs(options)
  Plan(parse(source), options.fps)
}

fn check_outputs(options: Options) {
  if would_overwrite(options.out, options.scene) {
    fail Overwrite { message: "--out would overwrite the scene" }
  }

  list = options.footfalls else return
  if would_overwrite(list, options.scene) {
    fail Overwrite { message: "--footfalls would overwrite the scene" }
  }

  if would_overwrite(list, options.out) {
    fail Overwrite { message: "--footfalls would overwrite the picture" }
  }
}

// The second test is for a file that doesn't exist yet.
fn would_overwrite(output: cli.File, other: cli.File) -> Bool {
  io.is_same_file(output.path(), other.path())
    or (io.is_within(output.path(), other.path()) and io.is_within(other.path(), output.path()))
}

fn write_results(options: Options, plan: Plan) {
  io.save_or_print(options.out.path(), add => add(draw(plan)))
  io.save_or_print(options.footfalls?.path(), add => add(footfalls_csv(plan)))
}

fn report(exit_code: u8, message: Str) -> u8 {
  io.report(exit_code, "footsteps: {system.unquoted_line(message)}")
}
