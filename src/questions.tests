test "spaces are optional, and lines that are skipped still count" {
  expect parse("# Chapter 3\r\n3,7,11=15\r\n\r\n \t\n  # more\n  1 , 1,\t2\u{a0}= 9999 ") == [
    Question { line: 2, terms: [3, 7, 11], answer: 15 },
    Question { line: 6, terms: [1, 1, 2], answer: 9_999 },
  ]
}

test "a file from Notepad may have a byte-order mark, or a comment that isn't UTF-8" {
  doubling = Question { line: 2, terms: [2, 4, 8], answer: 16 }
  expect parse("\u{feff}# Chapter 3\r\n2, 4, 8 = 16\r\n") == [doubling]
  expect parse(concat(["# Cap", [0xed], "tulo 3\r\n2, 4, 8 = 16\r\n"])) == [doubling]
  expect parse(concat(["2, 4, 8 = 16", [0xed]])) fails BadLine { line: 1, mistake: :bad_number }
}

test "a bad line is named, with what's wrong" {
  (written, mistake) = each(
    ("2, 4, 8", Mistake.no_answer),
    ("2, 4, 8 = 16 = 32", :no_answer),
    ("2, 4, 8 =", :bad_number),
    ("2, 4, 8 = 16, 32", :bad_number),
    ("2, 4, 8 = 16 # doubling", :bad_number),
    ("2, 4, 8, = 16", :bad_number),
    ("2 4 8 = 16", :bad_number),
    ("0, 1, 1 = 2", :bad_number),
    ("3, 2, 1 = 0", :bad_number),
    ("+2, 4, 8 = 16", :bad_number),
    ("-2, 4, 8 = 16", :bad_number),
    ("2, 4.5, 8 = 16", :bad_number),
    ("10, 100, 1000 = 10000", :bad_number),
    ("2, 4, 99999999999999999999 = 16", :bad_number),
    ("2, 4 = 8", :wrong_size),
    ("1, 2, 3, 4, 5, 6, 7, 8, 9, 10 = 11", :wrong_size),
    ("5, 5, 5, 6 = 7", :flat_start),
  )

  _ = parse("1, 2, 3 = 4\n\n{written}\n") catch BadLine(bad) {
    expect bad == BadLine { line: 3, mistake }
    return
  }

  panic("it was accepted")
}

test "a file needs a question" {
  expect parse(each("", "\r\n\n", "# 2, 4, 8 = 16\n")) fails NoQuestions {}
}

test "any question that's written down is read back" (terms: [Term; 9], answer: Term) {
  shown = terms[..each(3..=9)]
  if shown[0] == shown[1] == shown[2] { return }
  written = shown.map(term => "{term}").join(each(",", " , "))
  expect parse("{written}={answer}") == [Question { line: 1, terms: shown, answer }]
}

table Sample | text: Str {
  blank      | ""
  comment    | "# Chapter 4"
  indented   | "  # more"
  question   | "2, 4, 8 = 16"
  spaced     | " 1, 4, 9 = 16 "
}

type MarkCount = Int where 0 <= it <= 3

test "byte-order marks at the starts of lines change nothing" (lines: List<(MarkCount, Sample)>) {
  ending = each("\n", "\r\n")
  plain = lines.map(((_, line)) => "{line.text}{ending}").join("")
  marked = lines.map(((marks, line)) => "{"\u{feff}".repeat(marks)}{line.text}{ending}").join("")
  expect parse("{marked}3, 7, 11 = 15") == parse("{plain}3, 7, 11 = 15")
}

test "a byte-order mark anywhere else in a question makes a bad line" {
  written = " 12, 24, 48 = 96 "
  at = each(1..=written.size)
  marked = "{each("", "\u{feff}")}{written[..at]}\u{feff}{written[at..]}"
  expect parse("1, 2, 3 = 4\n{marked}\n") fails BadLine { line: 2, .. }
}
