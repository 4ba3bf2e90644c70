// what-comes-next [--seed N] [--count N] [--grade GRADE] [--out FOLDER]
import cli
import io
import ./booklet { Booklet, Count, Request }
import ./grading { Grade }
import ./pictures { Part }
import ./printout

// Makes number sequence puzzles that have just one answer, with their key.
data Options {
  seed: Int?,         // the same seed makes the same puzzles again
  count: Count = 12,  // how many puzzles to make
  grade: Grade?,      // make just one grade, and not some of each
  out: cli.File?,     // save pages of SVG in this folder, and don't print the text
}

Options is cli.Cli {
  count as "-n --count", grade as "--grade", out as "-o --out FOLDER"
}

// A seed that the program picks is short enough to type again.
const fresh_seeds = 1_000_000

// Returns the names of the files that it saved, one on each line.
fn save_pages(made: Booklet, folder: Path) -> Text {
  io.make_folders(folder)
  var names = ""
  for part in Part.all {
    pages = pictures.pages(made, part)
    for at, page in pages {
      name = page_name(part, at + 1)
      io.save("{folder}/{name}", page)
      names.add("{name}\n")
    }

    remove_pages_from(pages.size + 1, part, folder)
  }

  names
}

// A longer booklet that was saved here before would otherwise leave pages that don't match.
fn remove_pages_from(first: Int, part: Part, folder: Path) {
  var end = first
  while io.exists("{folder}/{page_name(part, end)}") { end += 1 }

  // Going backward leaves no gap to hide pages from the next run, if this one is stopped.
  for number in reverse first..end { io.remove("{folder}/{page_name(part, number)}") }
}

fn page_name(part: Part, number: Int) -> Text { "{part.name}-{number}.svg" }

fn deliver(made: Booklet, out: cli.File?) {
  text = if out is some(folder) { save_pages(made, folder.path()) } else { printout.text(made) }
  io.with_stdout(add => add(text))
}

fn main() -> u8 {
  options = cli.read<Options>("what-comes-next") catch e { return cli.report(e) }
  seed = options.seed else Random.below(fresh_seeds)
  made = Booklet(Request { seed, count: options.count, grade: options.grade }) catch e {
    return io.report(
      1,
      "what-comes-next: needed {e.wanted} different {e.grade.name} puzzles, but found only {e.found}",
    )
  }

  deliver(made, options.out) catch e {
    return io.report(3, "what-comes-next: the output is incomplete: {e}")
  }

  0
}
