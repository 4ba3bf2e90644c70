// The booklet as plain text.
import ./booklet { Booklet }
import ./exercise { Exercise, Explanation, exercises_in }
import ./marks
import ./surprise { Surprise }
import ./wording { list_terms }

// This is the width of "999. ". Labels are wider from puzzle 1000 on.
const label_width = 5

// The answers' column has room for "9999" or "9999, 9999", and two spaces. With one answer,
// "Ruled out" doesn't move over for a wider label, so from puzzle 1000 on it's short of the rule.
table KeyLayout | answers_width: Size | is_rival_indent_fixed: Bool {
  one_answer    | 6                   | true
  two_answers   | 12                  | false
}

pub fn text(booklet: Booklet) -> Text {
  wants_two = booklet.request.wants_two
  layout: KeyLayout = if wants_two { :two_answers } else { :one_answer }
  exercises = exercises_in(booklet)
  sections = [
    "{wording.title.upper_ascii()}\n{wording.instructions(wants_two)}\n\n{questions(exercises)}",
    "KEY\n\n{key(exercises, layout)}",
    "BONUS: {wording.bonus_title.upper_ascii()}\n{wording.bonus_introduction}\n\n{bonus(booklet.surprises)}",
    "{marks.footer(booklet.request)}\n",
  ]

  sections.join("\n")
}

fn questions(exercises: [Exercise]) -> Text {
  var out = ""
  for exercise in exercises {
    grade = exercise.puzzle.grade().name.pad_end(8)
    blanks = ", __".repeat(exercise.answers.size)
    out.add("{label(exercise)}{grade}{list_terms(exercise.puzzle.shown)}{blanks}\n")
  }

  out
}

fn key(exercises: [Exercise], layout: KeyLayout) -> Text {
  var out = ""
  for exercise in exercises {
    Explanation { rule, also_accept, ruled_out } = exercise.explanation()
    lead = "{label(exercise)}{list_terms(exercise.answers).pad_end(layout.answers_width)}"
    rival_indent = if layout.is_rival_indent_fixed {
      label_width + layout.answers_width
    } else {
      lead.size
    }

    out.add("{lead}{rule}\n")
    add_note(edit out, also_accept, indent: lead.size)
    add_note(edit out, ruled_out, indent: rival_indent)
  }

  out
}

fn add_note(edit out: Text, note: Text?, indent: Size) {
  if note is some(line) { out.add("{" ".repeat(indent)}{line}\n") }
}

fn bonus(surprises: [Surprise]) -> Text {
  var out = ""
  for surprise in surprises {
    out.add("  {list_terms(surprise.puzzle.shown)}\n")
    for line in wording.describe_surprise(surprise) { out.add("     {line}\n") }
  }

  out
}

fn label(exercise: Exercise) -> Text { "{exercise.number}. ".pad_start(label_width) }
