// --out: what's saved, what's replaced, and what's left alone.
import file_details
import server/scenarios {
  CommandResult, main_host, read_file, remove_file, run_command, write_file,
}
import ../booklet { Booklet, Request }
import ../main { expect_refusal, with_tool }
import ../marks { Part }
import ../pictures
import ./week { check_saved, files_in_week }

// The pages and their folder

test "each page is saved under its own name" with scenarios {
  with_tool(() => {
    check_saved(Request { seed: 4, count: 26 }, run_command("--seed 4 -n 26 --out week"))
  })
}

test "--out week/. saves in week" with scenarios {
  with_tool(() => {
    write_file("week/notes.txt", "Due Friday\n")
    saved = run_command("--seed 1 --out week/.")
    expect saved == CommandResult { stdout: "puzzles-1.svg\nkey-1.svg\nkey-2.svg\nbonus-1.svg\n" }
    check_saved(Request { seed: 1, count: 12 }, saved)
    expect read_file("week/notes.txt") == "Due Friday\n"
  })
}

test "every spelling of a folder saves the same pages, whether or not it exists" with scenarios {
  with_tool(() => {
    if each(false, true) {
      expect run_command("--seed 1 -n 13 --out week").exit_code == 0
    }

    folder = "{each("", "./", "././")}week{each("", "/", "/.", "/./", "//.", "/./.")}"
    check_saved(Request { seed: 2, count: 2 }, run_command("--seed 2 -n 2 --out {folder}"))
    expect files_in_week().size == 3
  })
}

// Replacing an old booklet

test "saving a shorter booklet removes the old pages, and nothing else" with scenarios {
  with_tool(() => {
    expect run_command("--seed 1 -n 30 --out week").stdout.contains("puzzles-3.svg\n")
    write_file("week/notes.txt", "mine")
    expect run_command("--seed 2 -n 2 --out week").exit_code == 0
    expect (read_file("week/puzzles-1.svg") else "").contains("--seed 2 --count 2")
    expect read_file("week/puzzles-2.svg") is none and read_file("week/puzzles-3.svg") is none
    expect read_file("week/notes.txt") == "mine"
  })
}

test "a page that was edited in place is replaced" with scenarios {
  with_tool(() => {
    expect run_command("--seed 1 -n 2 --out week").exit_code == 0
    sheet = read_file("week/puzzles-1.svg") else panic("the sheet is missing")
    write_file("week/puzzles-1.svg", sheet.replace("</svg>", "<text>Due Friday</text></svg>"))
    check_saved(Request { seed: 2, count: 2 }, run_command("--seed 2 -n 2 --out week"))
  })
}

test "old pages are removed even if one before them was deleted by hand" with scenarios {
  with_tool(() => {
    expect run_command("--seed 1 -n 26 --out week").stdout.contains("key-4.svg\n")
    remove_file("week/key-3.svg")
    check_saved(Request { seed: 2, count: 2 }, run_command("--seed 2 -n 2 --out week"))
  })
}

test "whatever is left of an old booklet, the folder ends up with just the new one" with scenarios {
  with_tool(() => {
    expect run_command("--seed 1 -n 26 --out week").exit_code == 0
    for number in 1..=4 {
      if each(false, true) {
        for part in Part.all { remove_file("week/{part.name}-{number}.svg") }
      }
    }

    count = each(2, 13)
    saved = run_command("--seed 2 -n {count} --out week")
    check_saved(Request { seed: 2, count }, saved)
    expect Set.of(files_in_week().keys()) == Set.of(saved.stdout.lines().map(name => "{name}"))
  })
}

test "--two saves its booklet over one without it, and the other way round" with scenarios {
  with_tool(() => {
    expect run_command("--seed 4 -n 26 --out week").exit_code == 0
    saved = run_command("--two --seed 4 -n 13 --out week")
    check_saved(Request { seed: 4, count: 13, wants_two: true }, saved)
    sheet = read_file("week/puzzles-2.svg") else panic("the sheet is missing")
    expect sheet.contains(">Fill in the blanks, and write the rule that you used.<")
    expect sheet.contains(">Made with --seed 4 --count 13 --two<")
    check_saved(Request { seed: 4, count: 2 }, run_command("--seed 4 -n 2 --out week"))
  })
}

test "a booklet that can't be made leaves the saved one as it was" with scenarios {
  with_tool(() => {
    saved = run_command("--seed 1 -n 2 --out week")
    failed = run_command("--seed 1 -n 5000 --grade easy --out week")
    expect_refusal(failed, 1, ["needed 5000 different easy puzzles"])
    check_saved(Request { seed: 1, count: 2 }, saved)
  })
}

fn set_mode(path: Path, mode: Int) {
  main_host().run_function(() => file_details.chmod(path, mode) catch e { panic("{e}") })
}

fn mode_of(path: Path) -> Int? {
  main_host()
    .run_function(() => (file_details.metadata(path, false) catch e { panic("{e}") })?.mode)
}

test "a key that was made private stays private" with scenarios {
  with_tool(() => {
    expect run_command("--seed 1 -n 2 --out week").exit_code == 0
    set_mode("week/key-1.svg", 0o600)
    check_saved(Request { seed: 2, count: 2 }, run_command("--seed 2 -n 2 --out week"))
    expect mode_of("week/key-1.svg") == 0o600
  })
}

test "a booklet with a page that was made read-only isn't replaced" with scenarios {
  with_tool(() => {
    saved = run_command("--seed 1 -n 26 --out week")
    set_mode("week/key-{each(1, 4)}.svg", 0o444)
    expect_refusal(run_command("--seed 2 -n 2 --out week"), 3, ["key-"])
    check_saved(Request { seed: 1, count: 26 }, saved)
  })
}

// The tutor's other files

test "a file that only looks like a page is left alone" with scenarios {
  with_tool(() => {
    expect run_command("--seed 1 -n 26 --out week").exit_code == 0
    name = each("key-2027.svg", "key-02.svg", "key-2.svg.bak", "my-key-2.svg")
    write_file("week/{name}", "mine")
    expect run_command("--seed 2 -n 2 --out week").exit_code == 0
    expect read_file("week/{name}") == "mine"
  })
}

test "a page that was renamed to keep it outlasts later booklets" with scenarios {
  with_tool(() => {
    kept = "<svg><text>Made with --seed 9 --count 12</text><text>Page 1 of 2</text></svg>\n"
    write_file("week/key-2027.svg", kept)
    expect run_command("--seed 4 -n 26 -o week") == CommandResult {
      stdout: "puzzles-1.svg\npuzzles-2.svg\npuzzles-3.svg\nkey-1.svg\nkey-2.svg\nkey-3.svg\nkey-4.svg\nkey-5.svg\nbonus-1.svg\n",
    }

    expect run_command("--seed 2 -n 2 --two --out week")
      == CommandResult { stdout: "puzzles-1.svg\nkey-1.svg\nbonus-1.svg\n" }
    expect files_in_week().size == 4 and read_file("week/key-2027.svg") == kept
  })
}

test "somebody's own drawings aren't taken for old pages" with scenarios {
  with_tool(() => {
    write_file("week/key-2.svg", "<svg>a door key</svg>")
    expect run_command("--seed 2 -n 2 --out week").exit_code == 0
    expect read_file("week/key-2.svg") == "<svg>a door key</svg>"
  })
}

test "it won't save a page over somebody's own drawing" with scenarios {
  with_tool(() => {
    write_file("week/key-1.svg", "<svg>a door key</svg>")
    expect_refusal(run_command("--seed 2 -n 2 --out week"), 3, ["key-1.svg"])
    expect files_in_week().size == 1 and read_file("week/key-1.svg") == "<svg>a door key</svg>"
  })
}

type PageNumber = Int where 1 <= it <= 5
type Belonging = drawing | empty_file | photo | renamed_page

// Something of the tutor's that has a page's name.
data Lookalike { part: Part, number: PageNumber, belonging: Belonging }

fn Lookalike.name(self) -> Text { "{@part.name}-{@number}.svg" }

fn Lookalike.contents(self) -> List<u8> {
  match @belonging {
    :drawing => copy "<svg><text>Page {@number} of 5</text></svg>".bytes
    :empty_file => []
    :photo => [0xff, 0xd8, 0xff]
    :renamed_page =>
      copy pictures.pages(Booklet(Request { seed: 3, count: 30 }), :key)[@number % 5].bytes
  }
}

test "saving changes no file but a booklet's, and refuses only if another is in the way" (
  lookalikes: [Lookalike; 2],
  has_old_booklet: Bool,
) with scenarios {
  with_tool(() => {
    if has_old_booklet {
      expect run_command("--seed 1 -n 26 --out week").exit_code == 0
    }

    for file in lookalikes { write_file("week/{file.name()}", file.contents()) }
    before = files_in_week()
    saved = run_command("--seed 2 -n 8 --out week")
    after = files_in_week()
    for file in lookalikes { expect after.get(file.name()) == before.get(file.name()) }

    made = Booklet(Request { seed: 2, count: 8 })
    if lookalikes.any(file => file.number <= pictures.pages(made, file.part).size) {
      expect saved.exit_code == 3 and after == before
    } else {
      expect saved.exit_code == 0
    }
  })
}
