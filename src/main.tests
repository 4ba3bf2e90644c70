// These tests run the real main on a simulated machine.
import server/scenarios { CommandResult, run_command }

fn with_tool(scene: fn()) { scenarios.run(main, autostart: false, scene) }

test "prints the puzzles and their key" with scenarios {
  with_tool(() => {
    expect run_command("--seed 1 --count 3") == CommandResult {
      stdout: """
        WHAT COMES NEXT
        Write the next number, and the rule that you used.

          1. easy    21, 31, 41, 51, 61, __
          2. medium  5, 5, 10, 30, 120, 600, __
          3. hard    6, 1, 20, 43, 146, 421, __

        KEY

          1. 71    Each time, add 10.
                   Ruled out: “Add up the last two terms, then subtract 11.” Term 4 would be 61.
          2. 3600  Multiply by 1, then by 2, then by 3, and so on.
                   Ruled out: “The third differences go up by 45 each time.” Term 6 would be 380.
          3. 1280  Add twice the last term to 3 times the one before it.
                   Ruled out: “The third differences go up by 96 each time.” Term 6 would be 501.

        Made with --seed 1 --count 3

        """,
    }
  })
}

test "the options on the last line make the same booklet again" with scenarios {
  with_tool(() => {
    first = run_command("--grade hard -n 2")
    last_line = first.stdout.lines().last() else panic("nothing was printed")
    expect run_command(last_line.trim_prefix("Made with ")) == first
  })
}

test "wrong options are refused" with scenarios {
  with_tool(() => {
    refused = run_command(each("--count 0", "--grade tricky", "--seed x", "extra"))
    expect refused.exit_code == 2 and refused.stdout == ""
  })
}
