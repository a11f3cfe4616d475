// These tests run the real main on a simulated machine.
import server/scenarios { CommandResult, run_command, write_file }

const pods: Str = embed "../examples/pods.wiring"

fn with_tool(scene: fn()) {
  scenarios.run(main, autostart: false, files: [("pods", pods)], scene)
}

test "a wiring is summed up" with scenarios {
  with_tool(() => {
    expect run_command("pods").stdout.starts_with("4 racks, 12 switches in 3 levels, 16 cables\n")
  })
}

test "a mistake names its file and line" with scenarios {
  with_tool(() => {
    write_file("w", "level 0 a\nlevel 1 t\ncable a u")
    expect run_command("w")
      == CommandResult { exit_code: 1, stderr: "defroute: w:3: there's no switch named u\n" }
    write_file("w", "level 0 a\nlevel 1 t")
    expect run_command("w")
      == CommandResult { exit_code: 1, stderr: "defroute: w: a has no cable to the level above\n" }
    expect run_command("x")
      == CommandResult { exit_code: 2, stderr: "defroute: x: no such file or folder\n" }
  })
}
