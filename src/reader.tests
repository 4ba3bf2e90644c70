// Follows the booklet's sentences as a pupil would, for the tests of the text and the pictures. It
// knows only their words and the table in README.md, so it mustn't import any of the program.

// README.md's catalog, from the simplest. A rule says nothing of the terms that it starts from.
pub table Kind          | grade: Str | starting: Size | defining: Size | confirming: Size {
  add                   | "easy"     | 1              | 2              | 2
  multiply              | "easy"     | 1              | 2              | 2
  alternate_adding      | "easy"     | 1              | 3              | 4
  second_differences    | "medium"   | 2              | 3              | 2
  sum_of_two            | "medium"   | 2              | 2              | 2
  adding_strands        | "medium"   | 2              | 4              | 4
  alternate_multiplying | "medium"   | 1              | 3              | 4
  growing_factor        | "medium"   | 1              | 2              | 2
  multiply_add          | "medium"   | 1              | 3              | 2
  multiplying_strands   | "hard"     | 2              | 4              | 4
  sum_of_three          | "hard"     | 3              | 3              | 2
  sum_of_two_and_more   | "hard"     | 2              | 3              | 2
  third_differences     | "hard"     | 3              | 4              | 2
  weighted_sum          | "hard"     | 2              | 4              | 2
  fourth_differences    | "hard"     | 4              | 5              | 2
}

const digits = ascii_set("0123456789")

// Returns the text with # in place of each number, and those numbers.
pub fn split_numbers(text: Str) -> (Text, List<Int>) {
  var form = "", numbers = List<Int>(), rest = text
  while rest.find_in(digits) is some(start) {
    end = rest.skip(start, digits)
    size = rest[start..end].to_int() else panic("a number is too large in: {text}")
    words = rest[..start].strip_suffix("−")
    form.add("{words else rest[..start]}#")
    numbers.push(if words is none { size } else { -size })
    rest = rest[end..]
  }

  ("{form}{rest}", numbers)
}

// Spells out the numbers that are given in words, so that each rule has one form.
fn spelled_out(sentence: Str) -> Text {
  sentence
    .replace("subtract ", "add −")
    .replace("go down by ", "go up by −")
    .replace("stay the same", "go up by 0 each time")
    .replace("twice ", "2 times ")
    .replace("Add the last", "Add 1 times the last")
    .replace("to the one", "to 1 times the one")
}

// Returns what kind of rule the sentence gives, and the term that it puts after `before`. That
// means nothing until there are enough terms to start from.
fn follow(sentence: Str, before: [Int]) -> (Kind, Int) {
  (form, numbers) = split_numbers(spelled_out(sentence))
  last = back(1, before)
  two_back = back(2, before)

  // The first move makes the second term, and the first strand has the first term.
  turn = (before.size + 1) % 2
  strand = before.size % 2
  match (form[..], numbers) {
    ("Each time, add #.", [step]) => (:add, last + step)
    ("Each time, multiply by #.", [factor]) => (:multiply, last * factor)
    ("Each time, multiply by #, then add #.", [factor, step]) =>
      (:multiply_add, last * factor + step)
    ("Multiply by #, then by #, then by #, and so on.", [a, b, c]) if b == a + 1 and c == b + 1 =>
      (:growing_factor, last * (a + before.size - 1))
    ("Take turns: add #, then add #.", [a, b]) => (:alternate_adding, last + [a, b][turn])
    ("Take turns: add #, then multiply by #.", [a, b]) =>
      (:alternate_multiplying, [last + a, last * b][turn])
    ("Take turns: multiply by #, then add #.", [a, b]) =>
      (:alternate_multiplying, [last * a, last + b][turn])
    ("Take turns: multiply by #, then multiply by #.", [a, b]) =>
      (:alternate_multiplying, last * [a, b][turn])
    ("Two strands take turns. In the first, add #. In the second, add #.", [a, b]) =>
      (:adding_strands, two_back + [a, b][strand])
    ("Two strands take turns. In the first, add #. In the second, multiply by #.", [a, b]) =>
      (:multiplying_strands, [two_back + a, two_back * b][strand])
    ("Two strands take turns. In the first, multiply by #. In the second, add #.", [a, b]) =>
      (:multiplying_strands, [two_back * a, two_back + b][strand])
    (
      "Two strands take turns. In the first, multiply by #. In the second, multiply by #.",
      [a, b],
    ) => (:multiplying_strands, two_back * [a, b][strand])
    ("The differences go up by # each time.", [rise]) =>
      (:second_differences, next_by_differences(before, 1, rise))
    ("The second differences go up by # each time.", [rise]) =>
      (:third_differences, next_by_differences(before, 2, rise))
    ("The third differences go up by # each time.", [rise]) =>
      (:fourth_differences, next_by_differences(before, 3, rise))
    ("Add up the last two terms.", []) => (:sum_of_two, two_back + last)
    ("Add up the last two terms, then add #.", [step]) =>
      (:sum_of_two_and_more, two_back + last + step)
    ("Add up the last three terms.", []) => (:sum_of_three, back(3, before) + two_back + last)
    ("Add # times the last term to # times the one before it.", [a, b]) =>
      (:weighted_sum, a * last + b * two_back)
    else => panic("a pupil couldn't follow this: {sentence}")
  }
}

fn back(places: Size, terms: [Int]) -> Int { terms.get(terms.size - places) else 0 }

// Writes out `rows` rows of differences, and continues the lowest by `rise`.
fn next_by_differences(terms: [Int], rows: Size, rise: Int) -> Int {
  if rows == 0 { return back(1, terms) + rise }
  var differences = List<Int>()
  for at in 1..terms.size { differences.push(terms[at] - terms[at - 1]) }
  back(1, terms) + next_by_differences(differences, rows - 1, rise)
}

pub fn kind_of(sentence: Str) -> Kind { follow(sentence, []).0 }

// Returns none if there are too few terms for the sentence to apply.
pub fn next_term(sentence: Str, before: [Int]) -> Int? {
  (kind, next) = follow(sentence, before)
  if before.size >= kind.starting { next } else { none }
}

// Returns how many of the leading terms the sentence accounts for.
fn terms_explained(sentence: Str, terms: [Int]) -> Size {
  for at, term in terms {
    if next_term(sentence, terms[..at]) is some(next) and next != term { return at }
  }

  terms.size
}

fn has_confirmed(size: Size, sentence: Str) -> Bool {
  kind = kind_of(sentence)
  size >= kind.defining + kind.confirming
}

// Marks one puzzle from what the sheet and the key say of it.
pub fn check_solution(grade: Str, shown: [Int], answers: [Int], rule: Str) {
  expect 5 <= shown.size <= 9 and 1 <= answers.size <= 2
  expect terms_explained(rule, shown) == shown.size
  for at, answer in answers { expect next_term(rule, shown + answers[..at]) == answer }
  expect has_confirmed(shown.size, rule)
  expect grade == kind_of(rule).grade
}

// The rival has to get a term right beyond those that define it, and then break as the line says.
pub fn check_rival(shown: [Int], rival_line: Str) {
  (rival, some(verdict)) = after("Ruled out: “", rival_line).cut_text("” ") else {
    panic("no rival is named in: {rival_line}")
  }

  agreed = terms_explained(rival, shown)
  expect kind_of(rival).defining < agreed < shown.size
  expect split_numbers(verdict) == ("Term # would be #.", [agreed + 1, guess(rival, shown)])
}

// The primes, to some way past the largest term.
pub const primes = sieve(10_100)

fn sieve(end: Size) -> List<Int> {
  var is_struck_out = List.filled(end, false), found = List<Int>()
  for number in 2..end {
    if is_struck_out[number] { continue }
    found.push(number)
    for times in 2..end.ceil_div(number) { is_struck_out[times * number] = true }
  }

  found
}

// A pupil who finds the shown terms in a list of the primes fills the blanks from that list.
// Returns the line that the key needs for them, or none if there's no such pupil or its answers are
// theirs.
pub fn line_for_primes(shown: [Int], answers: [Int]) -> Text? {
  start = try primes.find(shown[0])
  if not primes[start..].starts_with(shown) { return none }
  theirs = primes[start + shown.size..][..answers.size]
  if theirs == answers { return none }
  "Also accept {theirs.map(prime => "{prime}").join(", ")}: These are the primes, in order."
}

// Checks the three lines about a pattern that breaks. Returns how many terms it held for, and its
// wrong guess at the next.
pub fn check_surprise(terms: [Int], lines: [Text]) -> (Size, Int) {
  expect lines.size == 3
  pattern = after("It looks like this: ", lines[0])
  agreed = terms_explained(pattern, terms)
  expect 5 <= agreed < terms.size and has_confirmed(agreed, pattern)

  wrong = guess(pattern, terms)
  expect split_numbers(lines[1])
    == ("That works for # terms. But the next is #, not #!", [agreed, terms[agreed], wrong])

  real = after("The real rule: ", lines[2])
  expect terms_explained(real, terms) == terms.size and has_confirmed(terms.size, real)
  expect Int(kind_of(pattern)) < Int(kind_of(real))
  (agreed, wrong)
}

// Returns the first term that the sentence gets wrong.
fn guess(sentence: Str, terms: [Int]) -> Int {
  next_term(sentence, terms[..terms_explained(sentence, terms)]) else panic("it never starts")
}

fn after(opening: Str, line: Str) -> Str {
  line.strip_prefix(opening) else panic("expected {opening} at the start of: {line}")
}

// Works out a sum of products, such as "3×5+2×8 −1", as a pupil would.
pub fn evaluate(written: Str) -> Int {
  var total = 0
  for part in written.replace(" ", "").replace("−", "+-").replace("×+", "×").split('+') {
    if part.is_empty() { continue }
    var product = 1
    for factor in part.split_text("×") { product *= factor.to_int() else panic("not a number") }
    total += product
  }

  total
}
