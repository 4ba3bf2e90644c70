// The "Also accept" line, in the key and in the report.
import server/scenarios { CommandResult, run_command, write_file }
import ../main { check_file, with_tool }
import ./bonus_pages
import ./layout { Parts, fill_in_the_blanks, printed }

test "the key accepts the next prime after seven in a row" with scenarios {
  with_tool(() => {
    text = run_command("--seed 2436").stdout
    expect text.contains("  2. easy    5, 7, 11, 13, 17, 19, 23, __\n")
    expect text.contains("""
        2. 25    Take turns: add 2, then add 4.
                 Also accept 29: These are the primes, in order.

      """)
  })
}

test "with --two, the key accepts a prime for each blank" with scenarios {
  with_tool(() => {
    mine = """
      5, 7, 11, 13, 17, 19, 23 = 25
      2903, 2909, 2917, 2927, 2939 = 2953
      5, 8, 13, 21, 34 = 55

      """
    write_file("term/Ann's week.txt", mine)
    expect run_command(`--own "term/Ann's week.txt" --seed 7 --count 0 --two`) == printed(Parts {
      instruction: fill_in_the_blanks,
      sheet: """
          1. easy    5, 7, 11, 13, 17, 19, 23, __, __
          2. medium  2903, 2909, 2917, 2927, 2939, __, __
          3. medium  5, 8, 13, 21, 34, __
        """,
      key: """
          1. 25, 29      Take turns: add 2, then add 4.
                         Also accept 29, 31: These are the primes, in order.
          2. 2953, 2969  The differences go up by 2 each time.
                         Also accept 2953, 2957: These are the primes, in order.
          3. 55          Add up the last two terms.
        """,
      bonus: bonus_pages.seed_7,
      options: "--seed 7 --count 0 --two --own 'Ann'\\''s week.txt'",
    })
  })
}

test "the warning comes before the rival, and only if the key lacks the next prime" with scenarios {
  with_tool(() => {
    write_file("-x.txt", "2903, 2909, 2917, 2927, 2939 = 2953\n347, 349, 353, 359, 367 = 377\n")
    expect run_command("--own ./-x.txt --seed 7 --count 0") == printed(Parts {
      sheet: """
          1. medium  2903, 2909, 2917, 2927, 2939, __
          2. medium  347, 349, 353, 359, 367, __
        """,
      key: """
          1. 2953  The differences go up by 2 each time.
          2. 377   The differences go up by 2 each time.
                   Also accept 373: These are the primes, in order.
                   Ruled out: “Add up the last two terms, then subtract 343.” Term 5 would be 369.
        """,
      bonus: bonus_pages.seed_7,
      options: "--seed 7 --count 0 --own ./-x.txt",
    })
  })
}

test "--check warns of the next prime, for a fair question or a repair" with scenarios {
  with_tool(() => {
    mine = """
      5, 7, 11 = 13
      347, 349, 353, 359, 367 = 377
      2903, 2909, 2917, 2927, 2939 = 2953
      5, 11, 17, 23, 29 = 35
      2, 3, 5, 7, 11, 13 = 17

      """
    expect check_file(mine) == CommandResult {
      exit_code: 1,
      stdout: """
        Line 1: 5, 7, 11 = 13 is not fair.
          13: Take turns: add 2, then add 4.
          17: The differences go up by 2 each time.
          19: Each time, multiply by 2, then subtract 3.
          23: Add up the last three terms.
          Ask instead: 5, 7, 11, 13, 17, 19, 23 = 25 (easy)
          Also accept 29: These are the primes, in order.
        Line 2: 347, 349, 353, 359, 367 = 377 is fair (medium).
          377: The differences go up by 2 each time.
          Also accept 373: These are the primes, in order.
        Line 3: 2903, 2909, 2917, 2927, 2939 = 2953 is fair (medium).
          2953: The differences go up by 2 each time.
        Line 4: 5, 11, 17, 23, 29 = 35 is fair (easy).
          35: Each time, add 6.
        Line 5: 2, 3, 5, 7, 11, 13 = 17 is not fair.
          Found no rule that gives 17.

        """,
    }
  })
}
