// Helpers for the tests that run the real main on a simulated machine.
import server/scenarios { CommandResult }
import ./main

pub fn with_tool(scene: fn()) {
  scenarios.run(main.main, autostart: false, files: [("in", "routine rest = hold\n")], scene)
}

pub fn refused(message: Str) -> CommandResult {
  CommandResult { exit_code: 2, stderr: "plaza: {message}\n" }
}
