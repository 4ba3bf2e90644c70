// what-comes-next [--seed N] [--count N] [--grade GRADE] [--two] [--out FOLDER] [--own FILE]
// what-comes-next --check FILE
import cli
import io
import system
import ./booklet { Booklet, Count, Request }
import ./grading { Grade }
import ./own { Own }
import ./printout
import ./questions { BadLine, NoQuestions, Question }
import ./refusal { Refusal }
import ./report { Report }
import ./saving { InTheWay }
import ./wording

// Makes number sequence puzzles that have just one answer, with their key.
data Options {
  seed: Int?,        // the same seed makes the same puzzles again
  count: Count?,     // how many puzzles to make besides your own, if not 12
  grade: Grade?,     // make just one grade, and not some of each
  two: Bool,         // ask for the next two numbers, wherever that's fair
  out: cli.File?,    // save pages of SVG in this folder, and don't print the text
  own: cli.File?,    // add the questions in this file, written one to a line as 2, 4, 8 = 16
  check: cli.File?,  // say whether the questions in this file are fair, and make no booklet
}
  where count != 0 or own is not none, "--count must be at least 1, unless there's --own",
    check is none
      or (seed is none
        and count is none
        and grade is none
        and not two
        and out is none
        and own is none), "--check takes no other option"

Options is cli.Cli {
  count as "-n --count", grade as "--grade", out as "-o --out FOLDER"
}

const usual_count = 12

// A seed that the program picks is short enough to type again.
const fresh_seeds = 1_000_000

fn main() -> u8 {
  options = read_options() catch e { return cli.report(e) }
  run(options) catch refusal {
    for message in refusal.messages() { tell(message) }
    refusal.exit_code()
  }
}

fn read_options() -> Options {
  // `reject_repeats` lets a flag be repeated, so that one is counted here.
  if Env.args().count(argument => argument == "--two") > 1 {
    fail cli.invalid("what-comes-next", "--two was given twice")
  }

  cli.read<Options>("what-comes-next", reject_repeats: true)
}

// Returns the exit code.
fn run(options: Options) -> u8 fails Refusal {
  if options.check is some(file) {
    report = Report.of(read_questions(file.path()))
    print(report.text)
    return if report.is_all_fair { 0 } else { 1 }
  }

  made = make_booklet(options)
  if made.request.own is some(own) { tell_repairs(own) }
  print(if options.out is some(folder) { save(made, folder) } else { printout.text(made) })
  0
}

fn make_booklet(options: Options) -> Booklet {
  seed = options.seed else Random.below(fresh_seeds)
  count = options.count else usual_count
  own: Own? = if options.own is some(file) { read_own(file) } else { none }
  request = Request { seed, count, grade: options.grade, own, wants_two: options.two }
  Booklet(request) catch short { fail Refusal.ran_out(short) }
}

fn read_own(file: cli.File) -> Own {
  found = read_questions(file.path())
  Own(file_name(file.setting().path_text()), found) catch e { fail Refusal.unusable(e.problems) }
}

fn file_name(path: Str) -> Str { path.cut_last('/').1 else path }

fn read_questions(path: Path) -> List<Question> {
  questions.parse(io.read(path)) catch e {
    fail match e {
      io.Error(error) => Refusal.unreadable(error)
      BadLine(bad) => Refusal.bad_line(path, bad)
      NoQuestions(_) => Refusal.no_questions(path)
    }
  }
}

// Returns the names of the files that it saved, one on each line.
fn save(made: Booklet, folder: cli.File) -> Text {
  names = saving.save(made, folder.setting()) catch e {
    fail match e {
      InTheWay(file) => Refusal.in_the_way(file.name)
      io.Error(error) => Refusal.unwritable(error)
    }
  }

  names.map(name => "{name}\n").join("")
}

fn print(text: Str) {
  io.with_stdout(add => add(text)) catch error { fail Refusal.unwritable(error) }
}

fn tell_repairs(own: Own) {
  for entry in own.entries {
    if not entry.is_repaired { continue }
    asked = system.unquoted_line(wording.equation(entry.puzzle.shown, entry.puzzle.answer))
    tell("line {entry.line} isn't fair, so the booklet asks instead: {asked}")
  }
}

fn tell(message: LogLine) { Log.line("what-comes-next: {message}") }
