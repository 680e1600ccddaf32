// Runs the real main on a simulated machine, which has the sample scenario in one-day.txt.
import server/scenarios { CommandResult, run_command }
import ../main

pub const one_day: [u8] = embed "../../scenarios/one-day.txt"

pub fn with_tool(scene: fn()) {
  scenarios.run(main.main, autostart: false, files: [("one-day.txt", one_day.utf8_lossy())], scene)
}

pub fn expect_prints(input: Str, printed: Str, command: Str = "run --rows") {
  with_tool(() => {
    expect run_command(command, input: input) == CommandResult { stdout: printed }
  })
}
