// What --check says about the tutor's questions.
import ./defensible { defensible_answers }
import ./catalog { Rule }
import ./puzzle { is_fair }
import ./questions { Question }
import ./verdict { Verdict, verdict_on }
import ./wording { describe, equation }

pub data Report { text: Text = "", is_all_fair: Bool = true }

pub fn Report.of(questions: [Question]) -> Report {
  claim result.is_all_fair == every question in questions { is_fair_as_written(question) }

  var report = Report {}
  for question in questions {
    verdict = verdict_on(question)
    report.text.add(entry(question, verdict))
    if verdict is not :fair(_) { report.is_all_fair = false }
  }

  report
}

spec fn is_fair_as_written(question: Question) -> Bool {
  any key: Rule { is_fair(question.terms, question.answer, key) }
}

fn entry(question: Question, verdict: Verdict) -> Text {
  finding = if verdict is :fair(puzzle) { "fair ({puzzle.grade().name})" } else { "not fair" }
  var out = "Line {question.line}: {equation(question.terms, question.answer)} is {finding}.\n"
  for answer in defensible_answers(question.terms) {
    out.add("  {wording.number(answer.number)}: {describe(answer.rule)}\n")
  }

  if advice(question, verdict) is some(line) { out.add("  {line}\n") }
  if verdict is :fair(puzzle) | :repaired(puzzle)
      and wording.describe_primes(puzzle.shown, [puzzle.answer]) is some(line) {
    out.add("  {line}\n")
  }

  out
}

fn advice(question: Question, verdict: Verdict) -> Text? {
  match verdict {
    :fair(_) => none
    :repaired(puzzle) =>
      "Ask instead: {equation(puzzle.shown, puzzle.answer)} ({puzzle.grade().name})"
    :no_rule => "Found no rule that gives {question.answer}."
    :beyond_repair => "It cannot be made fair."
  }
}
