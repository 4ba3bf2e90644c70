// The exact words and exit code of each refusal, apart from those of the options.
import server/scenarios { CommandResult, run_command, write_file }
import ../main { with_tool }

fn refusal(exit_code: Int, messages: [Str]) -> CommandResult {
  CommandResult { exit_code, stderr: messages.map(line => "what-comes-next: {line}\n").join("") }
}

test "a file of questions that can't be read" with scenarios {
  with_tool(() => {
    command = "{each("--check", "--own")} mine.txt"
    expect run_command(command) == refusal(2, [`can't read "mine.txt": no such file or folder`])
    write_file("mine.txt", "# Nothing yet\n")
    expect run_command(command) == refusal(2, [`"mine.txt" has no questions`])
    write_file("mine.txt", "1, 4, 9 = 16\n2, 3 = 5\n")
    expect run_command(command)
      == refusal(2, [`"mine.txt", line 2: a question needs three to nine terms`])
  })
}

test "questions that can't be used" with scenarios {
  with_tool(() => {
    write_file("mine.txt", "1, 4, 9 = 16\n2, 3, 5, 7 = 11\n9, 16, 25, 36, 49 = 64\n")
    expect run_command("--own mine.txt") == refusal(1, [
      "line 2 isn't fair, and has no repair. --check says why.",
      "line 1 and line 3 would both have 9, 16, 25, 36. Take one of them out.",
    ])
  })
}

test "more puzzles than there are" with scenarios {
  with_tool(() => {
    expect run_command("--seed 1 --count 5000 --grade easy")
      == refusal(1, ["needed 5000 different easy puzzles, but found only 1830"])
  })
}

test "pages that can't be saved" with scenarios {
  with_tool(() => {
    write_file("week/key-1.svg", "<svg>a door key</svg>\n")
    expect run_command("--seed 2 -n 2 --out week") == refusal(3, [
      "nothing was saved, because key-1.svg in that folder isn't a booklet's page. Move it, or choose another folder.",
    ])
    expect run_command("--out week/key-1.svg")
      == refusal(3, [`the output is incomplete: "week/key-1.svg": it isn't a folder`])
  })
}
