// Runs the real main on a simulated machine, for the tests of several modules.
import server/scenarios { CommandResult, run_command }
import ./main

pub fn run_tune(arguments: Str, input: Str = "", files: [(Str, [u8])] = []) -> CommandResult {
  var ended = CommandResult {}
  scenarios.run(main.main, autostart: false, files: files, () => {
    ended = run_command(arguments, input)
  })

  ended
}

// A run ends in one of these three ways.
pub fn answered(lines: Str) -> CommandResult { CommandResult { stdout: "{lines}\n" } }

pub fn impossible(lines: Str) -> CommandResult {
  CommandResult { exit_code: 1, stdout: "{lines}\n" }
}

pub fn refused(message: Str) -> CommandResult {
  CommandResult { exit_code: 2, stderr: "{message}\n" }
}
