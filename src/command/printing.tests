// The booklet as it's printed, with made puzzles and one blank each.
import server/scenarios { CommandResult, read_file, run_command, start_command, write_file }
import ../booklet { Booklet, Request }
import ../grading { Grade }
import ../main { week_1, with_tool }
import ../printout
import ../samples { fingerprint }
import ./bonus_pages
import ./layout { Parts, printed }

test "prints the puzzles, their key and the bonus page" with scenarios {
  with_tool(() => {
    expect run_command("--seed 1 --count 3") == CommandResult {
      stdout: """
        WHAT COMES NEXT
        Write the next number, and the rule that you used.

          1. easy    5, 15, 45, 135, 405, 1215, __
          2. medium  2, 9, 23, 51, 107, 219, __
          3. hard    2, 7, 18, 37, 66, 107, __

        KEY

          1. 3645  Each time, multiply by 3.
                   Ruled out: “Two strands take turns. In the first, multiply by 9. In the second, add 120.” Term 6 would be 255.
          2. 443   Each time, multiply by 2, then add 5.
          3. 162   The second differences go up by 2 each time.

        BONUS: PATTERNS THAT BREAK
        Each of these keeps to a simple rule for long enough to fool you.

          5, 8, 13, 21, 34, 55, 88
             It looks like this: Add up the last two terms.
             That works for 6 terms. But the next is 88, not 89!
             The real rule: The third differences go up by 1 each time.
          1, 2, 4, 8, 16, 31, 57
             It looks like this: Each time, multiply by 2.
             That works for 5 terms. But the next is 31, not 32!
             The real rule: The third differences go up by 1 each time.
          10, 20, 30, 40, 50, 80, 70, 160
             It looks like this: Each time, add 10.
             That works for 5 terms. But the next is 80, not 60!
             The real rule: Two strands take turns. In the first, add 20. In the second, multiply by 2.
          2, 3, 6, 11, 18, 19, 54, 27
             It looks like this: The differences go up by 2 each time.
             That works for 5 terms. But the next is 19, not 27!
             The real rule: Two strands take turns. In the first, multiply by 3. In the second, add 8.

        Made with --seed 1 --count 3

        """,
    }
  })
}

test "the key rules out only what a pupil might try" with scenarios {
  with_tool(() => {
    expect run_command("--seed 2 --count 3") == printed(Parts {
      sheet: """
          1. easy    8, 16, 32, 64, 128, 256, __
          2. medium  8, 8, 16, 48, 192, 960, __
          3. hard    3, 8, 16, 32, 63, 118, 208, __
        """,
      key: """
          1. 512   Each time, multiply by 2.
                   Ruled out: “Two strands take turns. In the first, multiply by 4. In the second, add 48.” Term 6 would be 112.
          2. 5760  Multiply by 1, then by 2, then by 3, and so on.
                   Ruled out: “Add up the last two terms.” Term 4 would be 24.
          3. 346   The third differences go up by 2 each time.
        """,
      bonus: bonus_pages.seed_2,
      options: "--seed 2 --count 3",
    })
  })
}

test "the usual booklet has four puzzles of each grade" with scenarios {
  with_tool(() => {
    expect run_command("--seed 2436") == printed(Parts {
      sheet: """
          1. easy    1, 3, 9, 27, 81, 243, __
          2. easy    5, 7, 11, 13, 17, 19, 23, __
          3. easy    10, 19, 28, 37, 46, __
          4. easy    9, 23, 37, 51, 65, __
          5. medium  1, 6, 16, 36, 76, 156, __
          6. medium  7, 10, 20, 23, 46, 49, 98, __
          7. medium  9, 9, 18, 54, 216, 1080, __
          8. medium  8, 79, 13, 67, 18, 55, 23, 43, __
          9. hard    3, 36, 9, 32, 27, 28, 81, 24, __
         10. hard    4, 9, 22, 53, 128, 309, __
         11. hard    4, 10, 19, 36, 69, 129, 230, __
         12. hard    5, 8, 16, 30, 51, 80, __
        """,
      key: """
          1. 729   Each time, multiply by 3.
                   Ruled out: “Two strands take turns. In the first, multiply by 9. In the second, add 24.” Term 6 would be 51.
          2. 25    Take turns: add 2, then add 4.
                   Also accept 29: These are the primes, in order.
          3. 55    Each time, add 9.
          4. 79    Each time, add 14.
          5. 316   Each time, multiply by 2, then add 4.
          6. 101   Take turns: add 3, then multiply by 2.
                   Ruled out: “Take turns: add 3, then add 10.” Term 5 would be 33.
          7. 6480  Multiply by 1, then by 2, then by 3, and so on.
                   Ruled out: “Add up the last two terms.” Term 4 would be 27.
          8. 28    Two strands take turns. In the first, add 5. In the second, subtract 12.
          9. 243   Two strands take turns. In the first, multiply by 3. In the second, subtract 4.
         10. 746   Add twice the last term to the one before it.
         11. 389   The third differences go up by 3 each time.
         12. 118   The second differences go up by 1 each time.
        """,
      bonus: bonus_pages.seed_2436,
      options: "--seed 2436 --count 12",
    })
  })
}

test "it prints the booklet that the options ask for" with scenarios {
  with_tool(() => {
    seed = each(0, -5, Int.min_value(), Int.max_value())
    grade = each(Grade.all)
    options = "--seed {seed} --count 7 --grade {grade.name}"
    outcome = run_command(options)
    expect outcome
      == CommandResult { stdout: printout.text(Booklet(Request { seed, count: 7, grade })) }
    expect outcome.stdout.ends_with("Made with {options}\n")
  })
}

// These were taken from the program as it was before --two.
test "without --two, every byte that's printed or saved is as it was" with scenarios {
  with_tool(() => {
    write_file("week-1.txt", week_1)
    (options, text, pages) = each(
      ("--seed 1 --count 12", "c8116e713a1317b6", "2a65eae3062c1527"),
      ("--seed 7 --count 60", "79247775f9918c35", "50d72873bd0a0d99"),
      ("--seed 7 --count 9 --grade easy --own week-1.txt", "b8836af328d19644", "74feac315335ea5c"),
    )
    expect fingerprint(run_command(options).stdout) == text

    names = run_command("{options} --out week").stdout
    saved = names.lines().map(name => read_file("week/{name}") else panic("{name} is missing"))
    expect fingerprint(saved.join("")) == pages
  })
}

test "a reader that goes away ends it with 141" with scenarios {
  with_tool(() => {
    process = start_command("--seed 1")
    process.close_output()
    expect process.wait_for_exit(1m) == 141
  })
}
