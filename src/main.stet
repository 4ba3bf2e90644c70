// what-comes-next [--seed N] [--count N] [--grade GRADE] [--out FOLDER]
import cli
import io
import ./booklet { Booklet, Count, Request }
import ./grading { Grade }
import ./pictures { Part }
import ./printout

// Makes number sequence puzzles that have just one answer, with their key.
data Options {
  seed: Int?,         // the same seed makes the same puzzles again
  count: Count = 12,  // how many puzzles to make
  grade: Grade?,      // make just one grade, and not some of each
  out: cli.File?,     // save pages of SVG in this folder, and don't print the text
}

Options is cli.Cli {
  count as "-n --count", grade as "--grade", out as "-o --out FOLDER"
}

// A seed that the program picks is short enough to type again.
const fresh_seeds = 1_000_000

// Something that isn't a booklet's has the name that a page needs.
data InTheWay { name: Text }

// Returns the names of the files that it saved, one on each line.
fn save_pages(made: Booklet, folder: Path) -> Text {
  var pages = Map<Text, Text>()
  for part in Part.all {
    for at, source in pictures.pages(made, part) { pages[page_name(part, at + 1)] = source }
  }

  io.make_folders(folder)
  old_names = Set.of(io.list_names(folder).filter(name => holds_page(folder, name)))
  for name, _ in pages {
    if not old_names.has(name) and io.stat_no_follow("{folder}/{name}") is not none {
      fail InTheWay { name }
    }
  }

  for name, source in pages { io.save("{folder}/{name}", source) }
  for name in old_names {
    if not pages.has(name) { io.remove("{folder}/{name}") }
  }

  pages.map((name, _) => "{name}\n").join("")
}

// Whether this is a page that an earlier run saved.
fn holds_page(folder: Path, name: Str) -> Bool {
  number = page_number(name) else return false
  path: Path = "{folder}/{name}"
  io.stat_no_follow(path)?.kind == :file and pictures.is_page(io.read(path), number)
}

fn page_name(part: Part, number: Int) -> Text { "{part.name}-{number}.svg" }

// Returns none unless `page_name` could have given this name.
fn page_number(name: Str) -> Int? {
  digits = try name.trim_suffix(".svg").cut('-').1
  number = try digits.to_int()
  if Part.all.any(part => page_name(part, number) == name) { number } else { none }
}

fn deliver(made: Booklet, out: cli.File?) {
  text = if out is some(folder) { save_pages(made, folder.path()) } else { printout.text(made) }
  io.with_stdout(add => add(text))
}

fn main() -> u8 {
  options = cli.read<Options>("what-comes-next") catch e { return cli.report(e) }
  seed = options.seed else Random.below(fresh_seeds)
  made = Booklet(Request { seed, count: options.count, grade: options.grade }) catch e {
    return io.report(
      1,
      "what-comes-next: needed {e.wanted} different {e.grade.name} puzzles, but found only {e.found}",
    )
  }

  deliver(made, options.out) catch e {
    return match e {
      InTheWay(file) => io.report(
        3,
        "what-comes-next: nothing was saved, because {file.name} in that folder isn't a booklet's page. Move it, or choose another folder.",
      )
      io.Error(reason) => io.report(3, "what-comes-next: the output is incomplete: {reason}")
    }
  }

  0
}
