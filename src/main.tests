// Helpers for the tests in end_to_end/, which run the whole program.
import server/scenarios { CommandResult, run_command }
import ./sample_files { two_stops }

// Runs the real main on a simulated machine, which has the file line.txt.
pub fn with_tool(scene: fn()) {
  scenarios.run(main, autostart: false, files: [("line.txt", two_stops)], scene)
}

pub fn printed(lines: [Str]) -> CommandResult { CommandResult { stdout: lines.join("\n") + "\n" } }

pub fn refused(exit_code: u8, message: Str) -> CommandResult {
  CommandResult { exit_code, stderr: "{message}\n" }
}

pub fn expect_usage_failure(words: Str) {
  result = run_command(words)
  expect result.exit_code == 2 and result.stdout == ""
  expect result.stderr.starts_with("usage: ") and result.stderr.count("\n") == 1
}

// One valid command line for each command. They all read standard input.
pub const each_command: List<Text> = [
  "check - --top 100",
  "sweep - --gain backward --from 0 --to 1 --step 0.5",
  "trace - --delay 1 --laps 3",
  "place - --gain forward --value 0.3 --max 2",
]
