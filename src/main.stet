// what-comes-next [--seed N] [--count N] [--grade GRADE] [--two] [--out FOLDER] [--own FILE]
// what-comes-next --check FILE
import cli
import io
import system
import ./booklet { Booklet, Count, RanOut, Request }
import ./grading { Grade }
import ./own { Own, Problem, Unusable }
import ./printout
import ./questions { BadLine, NoQuestions, Question }
import ./report { Report }
import ./saving { InTheWay }
import ./wording

// Makes number sequence puzzles that have just one answer, with their key.
data Options {
  seed: Int?,        // the same seed makes the same puzzles again
  count: Count?,     // how many puzzles to make besides your own, if not 12
  grade: Grade?,     // make just one grade, and not some of each
  two: Bool,         // ask for the next two numbers, wherever that's fair
  out: cli.File?,    // save pages of SVG in this folder, and don't print the text
  own: cli.File?,    // add the questions in this file, written one to a line as 2, 4, 8 = 16
  check: cli.File?,  // say whether the questions in this file are fair, and make no booklet
}
  where count != 0 or own is not none, "--count must be at least 1, unless there's --own",
    check is none
      or (seed is none
        and count is none
        and grade is none
        and not two
        and out is none
        and own is none), "--check takes no other option"

Options is cli.Cli {
  count as "-n --count", grade as "--grade", out as "-o --out FOLDER"
}

const usual_count = 12

// A seed that the program picks is short enough to type again.
const fresh_seeds = 1_000_000

// Why the program stops, in words for the tutor.
data Refusal { exit_code: u8, message: LogLine }

fn deliver(made: Booklet, out: cli.File?) {
  text = if out is some(folder) {
    saving.save(made, folder.setting()).map(name => "{name}\n").join("")
  } else {
    printout.text(made)
  }

  io.with_stdout(add => add(text))
}

fn read_questions(path: Path) -> List<Question> {
  questions.parse(io.read(path)) catch e {
    message: LogLine = match e {
      io.Error(reason) => "can't read {reason}"
      BadLine(bad) => "{path}, line {bad.line}: {bad.mistake.message}"
      NoQuestions(_) => "{path} has no questions"
    }

    fail Refusal { exit_code: 2, message }
  }
}

// Returns the exit code.
fn check_questions(path: Path) -> u8 {
  report = Report.of(read_questions(path))
  io.with_stdout(add => add(report.text))
  if report.is_all_fair { 0 } else { 1 }
}

fn make_booklet(options: Options) {
  seed = options.seed else Random.below(fresh_seeds)
  count = options.count else usual_count
  own: Own? = if options.own is some(file) {
    Own(file_name(file.setting().path_text()), read_questions(file.path()))
  } else {
    none
  }

  made = Booklet(Request { seed, count, grade: options.grade, own, wants_two: options.two })
  if own is some(found) { log_repairs(found) }
  deliver(made, options.out)
}

fn file_name(path: Str) -> Str { path.cut_last('/').1 else path }

fn log_repairs(own: Own) {
  for entry in own.entries {
    if not entry.is_repaired { continue }
    asked = system.unquoted_line(wording.equation(entry.puzzle.shown, entry.puzzle.answer))
    Log.line("what-comes-next: line {entry.line} isn't fair, so the booklet asks instead: {asked}")
  }
}

fn describe_problem(problem: Problem) -> LogLine {
  match problem {
    :no_repair(line) => "line {line} isn't fair, and has no repair. --check says why."
    :clash(earlier, later, run) => "line {earlier} and line {later} would both have {system.unquoted_line(wording.list_terms(run))}. Take one of them out."
  }
}

fn read_options() -> Options {
  // `reject_repeats` lets a flag be repeated, so that one is counted here.
  if Env.args().count(argument => argument == "--two") > 1 {
    fail cli.invalid("what-comes-next", "--two was given twice")
  }

  cli.read<Options>("what-comes-next", reject_repeats: true)
}

fn main() -> u8 {
  options = read_options() catch e { return cli.report(e) }
  {
    if options.check is some(file) { return check_questions(file.path()) }
    make_booklet(options)
  } catch e {
    return match e {
      Refusal(refusal) => io.report(refusal.exit_code, "what-comes-next: {refusal.message}")
      Unusable(unusable) => {
        for problem in unusable.problems {
          Log.line("what-comes-next: {describe_problem(problem)}")
        }

        1
      }
      RanOut(short) => io.report(
        1,
        "what-comes-next: needed {short.wanted} different {short.grade.name} puzzles, but found only {short.found}",
      )
      InTheWay(file) => io.report(
        3,
        "what-comes-next: nothing was saved, because {file.name} in that folder isn't a booklet's page. Move it, or choose another folder.",
      )
      io.Error(reason) => io.report(3, "what-comes-next: the output is incomplete: {reason}")
    }
  }

  0
}
