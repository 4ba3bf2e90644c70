// --own: the tutor's questions in a booklet.
import server/scenarios { CommandResult, read_file, run_command, write_file }
import ../booklet { Request }
import ../main { expect_refusal, week_1, with_tool }
import ../own { Own }
import ../questions
import ./bonus_pages
import ./layout { Parts, printed }
import ./week { check_saved, files_in_week }

test "--own prints the tutor's questions, and names the line that it repaired" with scenarios {
  with_tool(() => {
    write_file("term/week-1.txt", week_1)
    expect run_command("--own term/week-1.txt --seed 7 --count 0") == printed(Parts {
      stderr: "what-comes-next: line 2 isn't fair, so the booklet asks instead: 1, 3, 7, 15, 31, 63 = 127\n",
      sheet: """
          1. easy    100, 90, 80, 70, 60, __
          2. medium  1, 3, 7, 15, 31, 63, __
          3. medium  1, 1, 2, 3, 5, 8, __
          4. hard    1, 2, 4, 7, 13, 24, __
        """,
      key: """
          1. 50    Each time, subtract 10.
          2. 127   Each time, multiply by 2, then add 1.
          3. 13    Add up the last two terms.
                   Ruled out: “Multiply by 1, then by 2, then by 3, and so on.” Term 4 would be 6.
          4. 44    Add up the last three terms.
                   Ruled out: “The differences go up by 1 each time.” Term 5 would be 11.
        """,
      bonus: bonus_pages.seed_7,
      options: "--seed 7 --count 0 --own week-1.txt",
    })
  })
}

test "a bonus pattern that would give away the tutor's answer is replaced" with scenarios {
  with_tool(() => {
    write_file("mine.txt", "1, 2, 4, 8, 16, 31, 57 = 99\n")
    expect run_command("--own mine.txt --seed 1 --count 4") == printed(Parts {
      sheet: """
          1. easy    5, 15, 45, 135, 405, 1215, __
          2. easy    32, 27, 22, 17, 12, __
          3. medium  3, 4, 8, 9, 18, 19, 38, __
          4. hard    1, 2, 4, 8, 16, 31, 57, __
          5. hard    2, 7, 13, 34, 73, 175, __
        """,
      key: """
          1. 3645  Each time, multiply by 3.
                   Ruled out: “Two strands take turns. In the first, multiply by 9. In the second, add 120.” Term 6 would be 255.
          2. 7     Each time, subtract 5.
          3. 39    Take turns: add 1, then multiply by 2.
                   Ruled out: “Take turns: add 1, then add 4.” Term 5 would be 13.
          4. 99    The third differences go up by 1 each time.
                   Ruled out: “Each time, multiply by 2.” Term 6 would be 32.
          5. 394   Add the last term to 3 times the one before it.
        """,
      // The seed's second pattern was 1, 2, 4, 8, 16, 31, 57.
      bonus: """
          5, 8, 13, 21, 34, 55, 88
             It looks like this: Add up the last two terms.
             That works for 6 terms. But the next is 88, not 89!
             The real rule: The third differences go up by 1 each time.
          10, 20, 30, 40, 50, 80, 70, 160
             It looks like this: Each time, add 10.
             That works for 5 terms. But the next is 80, not 60!
             The real rule: Two strands take turns. In the first, add 20. In the second, multiply by 2.
          2, 3, 6, 11, 18, 19, 54, 27
             It looks like this: The differences go up by 2 each time.
             That works for 5 terms. But the next is 19, not 27!
             The real rule: Two strands take turns. In the first, multiply by 3. In the second, add 8.
          3, 6, 12, 24, 48, 93, 171
             It looks like this: Each time, multiply by 2.
             That works for 5 terms. But the next is 93, not 96!
             The real rule: The third differences go up by 3 each time.
        """,
      options: "--seed 1 --count 4 --own mine.txt",
    })
  })
}

test "--own saves the same booklet, which a later one replaces" with scenarios {
  with_tool(() => {
    write_file("term/week-1.txt", week_1)
    saved = run_command("--own term/week-1.txt --seed 7 --count 9 --grade easy --out week")
    own = Own("week-1.txt", questions.parse(week_1))
    check_saved(
      Request { seed: 7, count: 9, grade: :easy, own },
      CommandResult { ..saved, stderr: "" },
    )
    expect (read_file("week/puzzles-2.svg") else "").contains(
      ">Made with --seed 7 --count 9 --grade easy --own week-1.txt<"
    )
    check_saved(Request { seed: 2, count: 2 }, run_command("--seed 2 -n 2 --out week"))
  })
}

test "--own prints and saves nothing if a question can't be used" with scenarios {
  with_tool(() => {
    command = "--own mine.txt --seed 7{each("", " --out week")}"
    expect_refusal(run_command(command), 2, ["mine.txt"])
    write_file("mine.txt", "# Nothing yet\n")
    expect_refusal(run_command(command), 2, ["mine.txt"])
    write_file("mine.txt", "1, 4, 9 = 16\n2, 3 = 5\n")
    expect_refusal(run_command(command), 2, ["line 2"])
    write_file("mine.txt", "1, 4, 9 = 16\n2, 3, 5, 7 = 11\n")
    expect_refusal(run_command(command), 1, ["line 2"])
    write_file("mine.txt", "1, 4, 9 = 16\n100, 90, 80 = 70\n9, 16, 25, 36, 49 = 64\n")
    expect_refusal(run_command(command), 1, ["line 1", "line 3"])
    expect files_in_week().size == 0
  })
}
