// Options that are wrong, or don't go together.
import server/scenarios { run_command, write_file }
import ../main { expect_refusal, with_tool }
import ./week { files_in_week }

test "wrong options are refused" with scenarios {
  with_tool(() => {
    (options, culprit) = each(
      ("--count 0", "--count"),
      ("--seed 1 --count 0", "--count"),
      ("--two --seed 1 --two", "--two"),
      ("--count -1 --own mine.txt", "--count"),
      ("--grade tricky", "--grade"),
      ("--seed x", "--seed"),
      ("extra", "operands"),
    )
    expect_refusal(run_command(options), 2, [culprit])
  })
}

test "--check takes no other option, even one with its usual value" with scenarios {
  with_tool(() => {
    write_file("mine.txt", "3, 7, 11, 15, 19 = 23\n")
    other = each("--seed 1", "--count 12", "--grade easy", "--out week", "--own mine.txt", "--two")
    expect_refusal(run_command("--check mine.txt {other}"), 2, ["--check"])
  })
}

test "a second file or grade is refused, and doesn't replace the first" with scenarios {
  with_tool(() => {
    write_file("a.txt", "2, 4, 8 = 16\n")
    write_file("b.txt", "3, 7, 11, 15, 19 = 23\n")
    expect_refusal(run_command("--check a.txt --check b.txt"), 2, ["--check"])
    expect_refusal(run_command("--seed 1 --own a.txt --own b.txt"), 2, ["--own"])
    expect_refusal(run_command("--grade easy --grade hard"), 2, ["--grade"])
  })
}

// Returns an option's long name, and every way to write it, from its line in the help.
fn spellings(help_line: Str) -> (Text, List<Text>) {
  usage = help_line.trim().cut_text("  ").0.replace(",", "")
  names = usage.words().filter(word => word.starts_with("-")).map(word => "{word}")
  long = names[names.size - 1]
  value = match usage.words().list().get(names.size) else return (long, names) {
    "N" => "3"
    "NAME" => "easy"
    "FOLDER" => "week"
    "PATH" => "mine.txt"
    else => panic("no value is known for: {help_line}")
  }

  joined = names.map(name => if name == long { "{name}={value}" } else { "{name}{value}" })
  (long, names.map(name => "{name} {value}") + joined)
}

// The options come from the help, so that one that's added later is tried too.
test "every option is accepted once and refused twice, however it's written" with scenarios {
  with_tool(() => {
    write_file("mine.txt", "3, 7, 11, 15, 19 = 23\n")
    help = run_command("--help").stdout
    listed = help.lines().filter(line => line.starts_with("  -") and not line.contains("--help"))
    expect listed.size >= 7
    (name, ways) = spellings(listed[each(0..listed.size)])
    between = if name == "--seed" { "--two" } else { "--seed 1" }
    for first in ways {
      for second in ways {
        expect_refusal(run_command("{first} {second}"), 2, ["{name} was given twice"])
        expect_refusal(run_command("{first} {between} {second}"), 2, [name])
      }
    }

    expect files_in_week().size == 0
    for way in ways { expect run_command(way).exit_code == 0 }
  })
}
