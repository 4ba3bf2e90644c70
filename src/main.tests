// Runs the real main on a simulated machine, for the tests in command/. Those have a file for each
// subject, which says at its top what it covers.
import server/scenarios { CommandResult, run_command, write_file }

pub fn with_tool(scene: fn()) { scenarios.run(main, autostart: false, scene) }

// A refusal prints nothing, and its message has to name these things.
pub fn expect_refusal(refused: CommandResult, exit_code: Int, names: [Str]) {
  expect refused.exit_code == exit_code and refused.stdout == ""
  for name in names { expect refused.stderr.contains(name) }
}

pub fn check_file(contents: Str) -> CommandResult {
  write_file("mine.txt", contents)
  run_command("--check mine.txt")
}

pub const week_1 = """
  1, 2, 4, 7, 13, 24 = 44
  1, 3, 7, 15 = 31
  100, 90, 80, 70, 60 = 50
  1, 1, 2, 3, 5, 8 = 13

  """
