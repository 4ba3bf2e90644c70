// what-comes-next [--seed N] [--count N] [--grade GRADE] [--out FOLDER]
import cli
import io
import ./booklet { Booklet, Count, Request }
import ./grading { Grade }
import ./pictures { Part }
import ./printout

// Makes number sequence puzzles that have just one answer, with their key.
data Options {
  seed: Int?,         // the same seed makes the same puzzles again
  count: Count = 12,  // how many puzzles to make
  grade: Grade?,      // make just one grade, and not some of each
  out: cli.File?,     // save pages of SVG in this folder, and don't print the text
}

Options is cli.Cli {
  count as "-n --count", grade as "--grade", out as "-o --out FOLDER"
}

// A seed that the program picks is short enough to type again.
const fresh_seeds = 1_000_000

data Page { name: Text, source: Text }

// Something that isn't a booklet's has the name that a page needs.
data InTheWay { name: Text }

// Returns the names of the files that it saved, one on each line.
fn save_pages(made: Booklet, folder: Path) -> Text {
  io.make_folders(folder)
  var pages = List<Page>(), old_names = List<Text>()
  for part in Part.all {
    for at, source in pictures.pages(made, part) {
      pages.push(Page { name: page_name(part, at + 1), source })
    }

    old_names.append(saved_pages(part, folder))
  }

  for page in pages {
    if not old_names.has(page.name) and io.stat_no_follow("{folder}/{page.name}") is not none {
      fail InTheWay { name: page.name }
    }
  }

  for page in pages { io.save("{folder}/{page.name}", page.source) }

  // Going backward leaves no gap to hide pages from the next run, if this one is stopped.
  for name in reverse old_names {
    if not pages.any(page => page.name == name) { io.remove("{folder}/{name}") }
  }

  pages.map(page => "{page.name}\n").join("")
}

// Returns the names of the pages that an earlier run saved in the folder.
fn saved_pages(part: Part, folder: Path) -> List<Text> {
  var names = List<Text>(), number = 1
  while io.exists("{folder}/{page_name(part, number)}") {
    name = page_name(part, number)
    if holds_page("{folder}/{name}", number) { names.push(name) }
    number += 1
  }

  names
}

fn holds_page(path: Path, number: Int) -> Bool {
  io.stat_no_follow(path)?.kind == :file and pictures.is_page(io.read(path), number)
}

fn page_name(part: Part, number: Int) -> Text { "{part.name}-{number}.svg" }

fn deliver(made: Booklet, out: cli.File?) {
  text = if out is some(folder) { save_pages(made, folder.path()) } else { printout.text(made) }
  io.with_stdout(add => add(text))
}

fn main() -> u8 {
  options = cli.read<Options>("what-comes-next") catch e { return cli.report(e) }
  seed = options.seed else Random.below(fresh_seeds)
  made = Booklet(Request { seed, count: options.count, grade: options.grade }) catch e {
    return io.report(
      1,
      "what-comes-next: needed {e.wanted} different {e.grade.name} puzzles, but found only {e.found}",
    )
  }

  deliver(made, options.out) catch e {
    return match e {
      InTheWay(file) => io.report(
        3,
        "what-comes-next: nothing was saved, because {file.name} in that folder isn't a booklet's page. Move it, or choose another folder.",
      )
      io.Error(reason) => io.report(3, "what-comes-next: the output is incomplete: {reason}")
    }
  }

  0
}
