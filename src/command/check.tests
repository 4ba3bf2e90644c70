// --check: the report on the tutor's questions. Its warning about primes is in primes.tests.
import server/scenarios { CommandResult, run_command, write_file }
import ../main { check_file, expect_refusal, with_tool }

test "--check grades fair questions" with scenarios {
  with_tool(() => {
    mine = "# Chapter 3\r\n3,7,11,15,19=23\r\n\r\n  1, 1, 2, 3, 5, 8 = 13\r\n"
    expect check_file(mine) == CommandResult {
      stdout: """
        Line 2: 3, 7, 11, 15, 19 = 23 is fair (easy).
          23: Each time, add 4.
        Line 4: 1, 1, 2, 3, 5, 8 = 13 is fair (medium).
          13: Add up the last two terms.

        """,
    }
  })
}

test "--check lists the answers to unfair questions, and repairs them" with scenarios {
  with_tool(() => {
    mine = """
      2, 4, 8 = 16
      2, 4, 8 = 14
      1, 3, 6 = 18
      1, 3, 7, 15 = 31
      1, 2, 4, 8, 16 = 31
      1, 8, 27, 64, 125 = 216

      """
    expect check_file(mine) == CommandResult {
      exit_code: 1,
      stdout: """
        Line 1: 2, 4, 8 = 16 is not fair.
          16: Each time, multiply by 2.
          10: Take turns: add 2, then add 4.
          14: The differences go up by 2 each time.
          Ask instead: 2, 4, 8, 16, 32, 64 = 128 (easy)
        Line 2: 2, 4, 8 = 14 is not fair.
          16: Each time, multiply by 2.
          10: Take turns: add 2, then add 4.
          14: The differences go up by 2 each time.
          Ask instead: 2, 4, 8, 14, 22 = 32 (medium)
        Line 3: 1, 3, 6 = 18 is not fair.
          8: Take turns: add 2, then add 3.
          10: The differences go up by 1 each time.
          18: Take turns: multiply by 3, then add 3.
          11: Add up the last two terms, then add 2.
          Ask instead: 1, 3, 6, 18, 21, 63, 66 = 198 (medium)
        Line 4: 1, 3, 7, 15 = 31 is not fair.
          13: Two strands take turns. In the first, add 6. In the second, add 12.
          31: Each time, multiply by 2, then add 1.
          49: Two strands take turns. In the first, multiply by 7. In the second, add 12.
          29: The second differences go up by 2 each time.
          Ask instead: 1, 3, 7, 15, 31, 63 = 127 (medium)
        Line 5: 1, 2, 4, 8, 16 = 31 is not fair.
          32: Each time, multiply by 2.
          14: Two strands take turns. In the first, multiply by 4. In the second, add 6.
          31: The third differences go up by 1 each time.
          Ask instead: 1, 2, 4, 8, 16, 31, 57 = 99 (hard)
        Line 6: 1, 8, 27, 64, 125 = 216 is not fair.
          216: The second differences go up by 6 each time.
          Ask instead: 1, 8, 27, 64, 125, 216 = 343 (hard)

        """,
    }
  })
}

test "--check says why a question has no repair" with scenarios {
  with_tool(() => {
    mine = """
      3, 7, 11, 15, 19 = 24
      2, 3, 5, 7, 11, 13 = 17
      64, 32, 16 = 8
      20, 15, 10 = 5
      1, 10, 100 = 1000
      3, 6, 9, 12, 15, 18, 21, 24, 27 = 30
      """
    expect check_file(mine) == CommandResult {
      exit_code: 1,
      stdout: """
        Line 1: 3, 7, 11, 15, 19 = 24 is not fair.
          23: Each time, add 4.
          Found no rule that gives 24.
        Line 2: 2, 3, 5, 7, 11, 13 = 17 is not fair.
          Found no rule that gives 17.
        Line 3: 64, 32, 16 = 8 is not fair.
          −16: Take turns: subtract 32, then subtract 16.
          16: The differences go up by 16 each time.
          112: Add up the last three terms.
          −32: Add up the last two terms, then subtract 80.
          Found no rule that gives 8.
        Line 4: 20, 15, 10 = 5 is not fair.
          5: Each time, subtract 5.
          45: Add up the last three terms.
          0: Add up the last two terms, then subtract 25.
          It cannot be made fair.
        Line 5: 1, 10, 100 = 1000 is not fair.
          1000: Each time, multiply by 10.
          109: Take turns: add 9, then add 90.
          271: The differences go up by 81 each time.
          111: Add up the last three terms.
          199: Add up the last two terms, then add 89.
          It cannot be made fair.
        Line 6: 3, 6, 9, 12, 15, 18, 21, 24, 27 = 30 is fair (easy).
          30: Each time, add 3.

        """,
    }
  })
}

test "--check keeps to the catalog, and repairs only by the simplest rule for the answer"
    with scenarios {
  with_tool(() => {
    mine = """
      23, 19, 17, 13, 11, 7, 5 = 1
      3, 5, 1 = 9
      100, 93, 86, 79 = 72
      5, 8, 13, 21, 34, 55 = 89
      3, 5, 5, 5, 5 = 5

      """
    expect check_file(mine) == CommandResult {
      exit_code: 1,
      stdout: """
        Line 1: 23, 19, 17, 13, 11, 7, 5 = 1 is fair (easy).
          1: Take turns: subtract 4, then subtract 2.
        Line 2: 3, 5, 1 = 9 is not fair.
          3: Take turns: add 2, then subtract 4.
          −9: The differences go down by 6 each time.
          9: Each time, multiply by −2, then add 11.
          −1: Add up the last two terms, then subtract 7.
          It cannot be made fair.
        Line 3: 100, 93, 86, 79 = 72 is not fair.
          72: Each time, subtract 7.
          Ask instead: 100, 93, 86, 79, 72 = 65 (easy)
        Line 4: 5, 8, 13, 21, 34, 55 = 89 is not fair.
          89: Add up the last two terms.
          88: The third differences go up by 1 each time.
          Ask instead: 5, 8, 13, 21, 34, 55, 89 = 144 (medium)
        Line 5: 3, 5, 5, 5, 5 = 5 is not fair.
          5: Each time, multiply by 0, then add 5.
          3: The third differences go down by 2 each time.
          Ask instead: 3, 5, 5, 5, 5, 5 = 5 (medium)

        """,
    }
  })
}

test "--check reads chapters that were joined with their byte-order marks" with scenarios {
  with_tool(() => {
    chapters = [
      "\u{feff}# Chapter 3\r\n3, 7, 11, 15, 19 = 23\r\n",
      "\u{feff}# Chapter 4\r\n1, 4, 9, 16, 25 = 36\r\n",
      "\u{feff}\u{feff}1, 1, 2, 3, 5, 8 = 13\r\n",
    ]

    expect check_file(chapters.join("")) == CommandResult {
      stdout: """
        Line 2: 3, 7, 11, 15, 19 = 23 is fair (easy).
          23: Each time, add 4.
        Line 4: 1, 4, 9, 16, 25 = 36 is fair (medium).
          36: The differences go up by 2 each time.
        Line 5: 1, 1, 2, 3, 5, 8 = 13 is fair (medium).
          13: Add up the last two terms.

        """,
    }
  })
}

test "--check names a bad line, and reports on none of the others" with scenarios {
  with_tool(() => {
    expect_refusal(check_file("2, 4, 8 = 16\n\n0, 1, 1, 2, 3 = 5\n"), 2, ["mine.txt", "line 3"])
  })
}

test "--check names a file that's missing, is a folder or has no questions" with scenarios {
  with_tool(() => {
    write_file("term/empty.txt", "# Nothing yet\n")
    name = each("absent.txt", "term", "term/empty.txt")
    expect_refusal(run_command("--check {name}"), 2, [name])
  })
}
