// Reads the tutor's file of questions, which has a line such as "2, 4, 8 = 16" for each.
import unicode
import ./catalog { Term }
import ./puzzle { most_shown }

// `line` counts from 1, and `answer` is the tutor's.
pub data Question { line: Int, terms: List<Term>, answer: Term }
  where 3 <= terms.size <= most_shown and not (terms[0] == terms[1] == terms[2])

pub table Mistake | message: LogLine {
  no_answer       | "expected some terms and then one answer, as in 2, 4, 8 = 16"
  bad_number      | "expected whole numbers from 1 to 9999, as in 2, 4, 8 = 16"
  wrong_size      | "a question needs three to nine terms"
  flat_start      | "the first three terms can't all be equal"
}

pub data BadLine { line: Int, mistake: Mistake }
pub data NoQuestions {}

// Bytes that aren't UTF-8 spoil only their own line, so a comment may be in any encoding.
pub fn parse(contents: [u8]) -> List<Question> {
  var found = List<Question>()
  for at, written in contents.utf8_lossy().lines() {
    text = unicode.trim(skip_byte_order_marks(written))
    if text.is_empty() or text.starts_with("#") { continue }
    line = at + 1
    found.push(parse_question(text, line) catch mistake { fail BadLine { line, mistake } })
  }

  if found.is_empty() { fail NoQuestions {} }
  found
}

// Files that were joined each bring their own, and an empty one brings nothing else.
fn skip_byte_order_marks(line: Str) -> Str {
  var rest = line
  while rest.strip_prefix("\u{feff}") is some(after) { rest = after }
  rest
}

fn parse_question(text: Str, line: Int) -> Question {
  [asked, given] = text.split('=').list() else fail Mistake.no_answer
  terms = asked.split(',').map(written => parse_term(written))
  answer = parse_term(given)
  if not (3 <= terms.size <= most_shown) { fail Mistake.wrong_size }
  if terms[0] == terms[1] == terms[2] { fail Mistake.flat_start }
  Question { line, terms, answer }
}

fn parse_term(written: Str) -> Term {
  number = unicode.trim(written).parse_digits(10) else fail Mistake.bad_number
  Term.of(number) else fail Mistake.bad_number
}
