import ./reader
import ./samples

test "a report ends with the next prime exactly when the puzzle's key would need it" {
  var warnings = 0
  for question in samples.prime_questions() {
    lines = Report.of([question]).text.lines().map(line => "{line}")
    found = lines.filter(line => line.contains("Also accept"))
    if samples.puzzle_for(question) is some(puzzle)
        and reader.line_for_primes(puzzle.shown, [puzzle.answer]) is some(line) {
      expect found == ["  {line}"] and lines.ends_with(found)
      warnings += 1
    } else {
      expect found == []
    }
  }

  expect warnings > 0
}
