// --two: which puzzles get a second blank, and how the sheet and the key show it.
import server/scenarios { run_command, write_file }
import ../main { check_file, with_tool }
import ./bonus_pages
import ./layout { Parts, fill_in_the_blanks, printed }

test "--two asks for two numbers, and gives both in the key" with scenarios {
  with_tool(() => {
    expect run_command("--seed 2 --count 3 --two") == printed(Parts {
      instruction: fill_in_the_blanks,
      sheet: """
          1. easy    8, 16, 32, 64, 128, 256, __, __
          2. medium  8, 8, 16, 48, 192, 960, __
          3. hard    3, 8, 16, 32, 63, 118, 208, __, __
        """,
      key: """
          1. 512, 1024   Each time, multiply by 2.
                         Ruled out: “Two strands take turns. In the first, multiply by 4. In the second, add 48.” Term 6 would be 112.
          2. 5760        Multiply by 1, then by 2, then by 3, and so on.
                         Ruled out: “Add up the last two terms.” Term 4 would be 24.
          3. 346, 547    The third differences go up by 2 each time.
        """,
      bonus: bonus_pages.seed_2,
      options: "--seed 2 --count 3 --two",
    })
  })
}

test "with --two, puzzles of one grade have two blanks wherever they can" with scenarios {
  with_tool(() => {
    expect run_command("--two --grade medium --seed 11 --count 6") == printed(Parts {
      instruction: fill_in_the_blanks,
      sheet: """
          1. medium  6, 12, 36, 42, 126, 132, 396, __, __
          2. medium  4, 5, 13, 15, 22, 25, 31, 35, __, __
          3. medium  4, 7, 11, 18, 29, 47, __, __
          4. medium  8, 10, 14, 22, 38, 70, __, __
          5. medium  4, 9, 17, 28, 42, __, __
          6. medium  6, 6, 12, 36, 144, 720, __
        """,
      key: """
          1. 402, 1206   Take turns: add 6, then multiply by 3.
                         Ruled out: “Take turns: add 6, then add 24.” Term 5 would be 66.
          2. 40, 45      Two strands take turns. In the first, add 9. In the second, add 10.
                         Ruled out: “Two strands take turns. In the first, add 9. In the second, multiply by 3.” Term 6 would be 45.
          3. 76, 123     Add up the last two terms.
          4. 134, 262    Each time, multiply by 2, then subtract 6.
          5. 59, 79      The differences go up by 3 each time.
          6. 4320        Multiply by 1, then by 2, then by 3, and so on.
                         Ruled out: “Add up the last two terms.” Term 4 would be 18.
        """,
      bonus: bonus_pages.seed_11,
      options: "--seed 11 --count 6 --grade medium --two",
    })
  })
}

test "without --two, the same puzzles have one blank each" with scenarios {
  with_tool(() => {
    expect run_command("--grade medium --seed 11 --count 6") == printed(Parts {
      sheet: """
          1. medium  6, 12, 36, 42, 126, 132, 396, __
          2. medium  4, 5, 13, 15, 22, 25, 31, 35, __
          3. medium  4, 7, 11, 18, 29, 47, __
          4. medium  8, 10, 14, 22, 38, 70, __
          5. medium  4, 9, 17, 28, 42, __
          6. medium  6, 6, 12, 36, 144, 720, __
        """,
      key: """
          1. 402   Take turns: add 6, then multiply by 3.
                   Ruled out: “Take turns: add 6, then add 24.” Term 5 would be 66.
          2. 40    Two strands take turns. In the first, add 9. In the second, add 10.
                   Ruled out: “Two strands take turns. In the first, add 9. In the second, multiply by 3.” Term 6 would be 45.
          3. 76    Add up the last two terms.
          4. 134   Each time, multiply by 2, then subtract 6.
          5. 59    The differences go up by 3 each time.
          6. 4320  Multiply by 1, then by 2, then by 3, and so on.
                   Ruled out: “Add up the last two terms.” Term 4 would be 18.
        """,
      bonus: bonus_pages.seed_11,
      options: "--seed 11 --count 6 --grade medium",
    })
  })
}

test "--two keeps one blank if the second number would be outside 1 to 9999" with scenarios {
  with_tool(() => {
    mine = """
      43, 36, 29, 22, 15 = 8
      66, 55, 44, 33, 22 = 11
      9939, 9949, 9959, 9969, 9979 = 9989
      9400, 9500, 9600, 9700, 9800 = 9900

      """
    write_file("mine.txt", mine)
    expect run_command("--own mine.txt --two --seed 7 --count 0") == printed(Parts {
      instruction: fill_in_the_blanks,
      sheet: """
          1. easy    43, 36, 29, 22, 15, __, __
          2. easy    66, 55, 44, 33, 22, __
          3. easy    9939, 9949, 9959, 9969, 9979, __, __
          4. easy    9400, 9500, 9600, 9700, 9800, __
        """,
      key: """
          1. 8, 1        Each time, subtract 7.
          2. 11          Each time, subtract 11.
          3. 9989, 9999  Each time, add 10.
          4. 9900        Each time, add 100.
        """,
      bonus: bonus_pages.seed_7,
      options: "--seed 7 --count 0 --two --own mine.txt",
    })
  })
}

test "--two keeps one blank after nine terms, and its second numbers clash with nothing"
    with scenarios {
  with_tool(() => {
    mine = """
      3, 6, 9, 12, 15, 18, 21, 24, 27 = 30
      2, 20, 4, 18, 6, 16, 8, 14 = 10
      3, 7, 11, 15, 19 = 23
      15, 19, 23, 27, 31 = 35

      """
    write_file("mine.txt", mine)
    expect run_command("--own mine.txt --two --seed 7 --count 0") == printed(Parts {
      instruction: fill_in_the_blanks,
      sheet: """
          1. easy    3, 6, 9, 12, 15, 18, 21, 24, 27, __
          2. easy    3, 7, 11, 15, 19, __, __
          3. easy    15, 19, 23, 27, 31, __, __
          4. medium  2, 20, 4, 18, 6, 16, 8, 14, __, __
        """,
      key: """
          1. 30          Each time, add 3.
                         Ruled out: “Two strands take turns. In the first, add 6. In the second, multiply by 2.” Term 6 would be 24.
          2. 23, 27      Each time, add 4.
          3. 35, 39      Each time, add 4.
          4. 10, 12      Two strands take turns. In the first, add 2. In the second, subtract 2.
        """,
      bonus: bonus_pages.seed_7,
      options: "--seed 7 --count 0 --two --own mine.txt",
    })
  })
}

test "--two keeps one blank, with no message, if the second would have two answers" with scenarios {
  with_tool(() => {
    write_file("mine.txt", "5, 8, 13, 21, 34 = 55\n")
    printed = run_command("--own mine.txt --two --seed 7 --count 0")
    expect printed.exit_code == 0 and printed.stderr == ""
    expect printed.stdout.contains("  1. medium  5, 8, 13, 21, 34, __\n")
    expect printed.stdout.contains("  1. 55          Add up the last two terms.\n")

    // This is what a pupil could have said of a second blank.
    report = check_file("5, 8, 13, 21, 34, 55 = 89\n").stdout
    expect report.contains("  89: ") and report.contains("  88: ")
  })
}

test "--two leaves repairs and their messages as they are" with scenarios {
  with_tool(() => {
    mine = """
      # Chapter 3
      1, 3, 7, 15 = 31
      1, 2, 4, 7, 13, 24 = 44

      """
    write_file("mine.txt", mine)
    expect run_command("--own mine.txt --seed 5 --count 2 --grade hard --two") == printed(Parts {
      stderr: "what-comes-next: line 2 isn't fair, so the booklet asks instead: 1, 3, 7, 15, 31, 63 = 127\n",
      instruction: fill_in_the_blanks,
      sheet: """
          1. medium  1, 3, 7, 15, 31, 63, __, __
          2. hard    1, 2, 4, 7, 13, 24, __, __
          3. hard    4, 7, 15, 29, 59, 117, __, __
          4. hard    6, 10, 12, 18, 24, 26, 48, 34, __, __
        """,
      key: """
          1. 127, 255    Each time, multiply by 2, then add 1.
          2. 44, 81      Add up the last three terms.
                         Ruled out: “The differences go up by 1 each time.” Term 5 would be 11.
          3. 235, 469    Add the last term to twice the one before it.
          4. 96, 42      Two strands take turns. In the first, multiply by 2. In the second, add 8.
                         Ruled out: “Add up the last two terms, then subtract 4.” Term 5 would be 26.
        """,
      bonus: bonus_pages.seed_5,
      options: "--seed 5 --count 2 --grade hard --two --own mine.txt",
    })
  })
}
