// what-comes-next [--seed N] [--count N] [--grade GRADE]
import cli
import io
import ./booklet { Booklet, Count, Request }
import ./grading { Grade }
import ./printout

// Makes number sequence puzzles that have just one answer, with their key.
data Options {
  seed: Int?,         // the same seed makes the same puzzles again
  count: Count = 12,  // how many puzzles to make
  grade: Grade?,      // make just one grade, and not some of each
}

Options is cli.Cli { count as "-n --count", grade as "--grade" }

// A seed that the program picks is short enough to type again.
const fresh_seeds = 1_000_000

fn main() -> u8 {
  options = cli.read<Options>("what-comes-next") catch e { return cli.report(e) }
  seed = options.seed else Random.below(fresh_seeds)
  made = Booklet(Request { seed, count: options.count, grade: options.grade }) catch e {
    return io.report(
      1,
      "what-comes-next: needed {e.wanted} different {e.grade.name} puzzles, but found only {e.found}",
    )
  }

  io.with_stdout(add => add(printout.text(made))) catch e {
    return io.report(3, "what-comes-next: the output is incomplete: {e}")
  }

  0
}
