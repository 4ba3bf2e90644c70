// The footer: how it writes the options, and that they make the booklet again.
import shlex
import server/scenarios { read_file, run_command, write_file }
import ../main { week_1, with_tool }
import ../svg

fn footer_for(options: Str) -> Text {
  run_command(options).stdout.lines().last() else panic("nothing was printed")
}

test "the options on the last line make the same booklet again" with scenarios {
  with_tool(() => {
    first = run_command("{each("", "--two ")}--grade hard -n 2")
    last_line = first.stdout.lines().last() else panic("nothing was printed")
    expect run_command(last_line.trim_prefix("Made with ")) == first
  })
}

test "--two goes after the grade in the footer" with scenarios {
  with_tool(() => {
    expect footer_for("--two --grade medium --seed 11 --count 6")
      == "Made with --seed 11 --count 6 --grade medium --two"
  })
}

test "the footer quotes a name with a space and an apostrophe" with scenarios {
  with_tool(() => {
    write_file("term/Ann's week.txt", week_1)
    expect footer_for(`--own "term/Ann's week.txt" --seed 7 --count 0 --two`)
      == `Made with --seed 7 --count 0 --two --own 'Ann'\''s week.txt'`
  })
}

test "the footer puts ./ before a name that begins with a dash" with scenarios {
  with_tool(() => {
    write_file("-x.txt", week_1)
    expect footer_for("--own ./-x.txt --seed 7 --count 0")
      == "Made with --seed 7 --count 0 --own ./-x.txt"
  })
}

table NamePiece | text: Str {
  letter        | "a"
  extension     | ".txt"
  dash          | "-"
  option        | "--two"
  space         | " "
  spaces        | "  "
  apostrophe    | "'"
  quote         | "\""
  backslash     | "\\"
  markup        | "<&>"
  accent        | "é"
}

test "whatever the file's name, any page's footer makes the booklet again in its folder" (
  first: NamePiece,
  rest: [NamePiece?; 3],
) with scenarios {
  with_tool(() => {
    name = "{first.text}{rest.filter_map(piece => piece?.text).join("")}"
    write_file("term/{name}", week_1)
    write_file(name, week_1)
    options = "--count 1 --own {shlex.quote("term/{name}")}"
    printed = run_command(options)
    footer = printed.stdout.lines().last() else panic("nothing was printed")
    typed = footer.trim_prefix("Made with ")
    expect run_command(typed) == printed

    saved = run_command("{typed} --out week")
    expect saved.exit_code == 0
    for page in saved.stdout.lines() {
      source = read_file("week/{page}") else panic("a page is missing")
      expect svg.read_page(source).frame.any(part => part.shown_text() == footer)
    }
  })
}
