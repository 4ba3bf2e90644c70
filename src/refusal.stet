// Every reason that the command stops for once its options are read, with its exit code and its
// words for the tutor.
import io
import system
import ./booklet { RanOut }
import ./own { Problem }
import ./questions { BadLine }
import ./wording { list_terms }

pub type Refusal =
  | unreadable(io.Error)
  | bad_line(file: Path, BadLine)
  | no_questions(file: Path)
  | unusable(List<Problem>)
  | ran_out(RanOut)
  | in_the_way(name: Text)
  | unwritable(io.Error)

pub fn Refusal.exit_code(self) -> u8 {
  match self {
    :unusable(_) | :ran_out(_) => 1
    :unreadable(_) | :bad_line(_, _) | :no_questions(_) => 2
    :in_the_way(_) | :unwritable(_) => 3
  }
}

pub fn Refusal.messages(self) -> List<LogLine> {
  match self {
    :unreadable(error) => ["can't read {error}"]
    :bad_line(file, bad) => ["{file}, line {bad.line}: {bad.mistake.message}"]
    :no_questions(file) => ["{file} has no questions"]
    :unusable(problems) => problems.map(problem => describe(problem))
    :ran_out(short) => [
      "needed {short.wanted} different {short.grade.name} puzzles, but found only {short.found}",
    ]
    :in_the_way(name) => [
      "nothing was saved, because {name} in that folder isn't a booklet's page. Move it, or choose another folder.",
    ]
    :unwritable(error) => ["the output is incomplete: {error}"]
  }
}

fn describe(problem: Problem) -> LogLine {
  match problem {
    :no_repair(line) => "line {line} isn't fair, and has no repair. --check says why."
    :clash(earlier, later, run) => "line {earlier} and line {later} would both have {system.unquoted_line(list_terms(run))}. Take one of them out."
  }
}
