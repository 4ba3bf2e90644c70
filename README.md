# What Comes Next

This program makes sheets of number sequence puzzles for a tutor, with a key. Such puzzles often have two reasonable answers: after 2, 4, 8, one pupil doubles and writes 16, while another adds 2, 4 and 6 and writes 14. So the program tries every rule in its catalog on each puzzle, and shows more terms until all the rules that fit give the same answer. It can also check and repair questions that you wrote yourself.

## Make a sheet and its key

Build the program once, in this folder. That needs the Stet toolchain, and takes a few minutes.

    $ stet release -o out/what-comes-next

Then ask it for three puzzles. It prints a booklet, which is the sheet, the key, and a bonus page of patterns that break.

    $ out/what-comes-next --seed 1 --count 3
    WHAT COMES NEXT
    Write the next number, and the rule that you used.

      1. easy    5, 15, 45, 135, 405, 1215, __
      2. medium  2, 9, 23, 51, 107, 219, __
      3. hard    2, 7, 18, 37, 66, 107, __

    KEY

      1. 3645  Each time, multiply by 3.
               Ruled out: “Two strands take turns. In the first, multiply by 9. In the second, add 120.” Term 6 would be 255.
      2. 443   Each time, multiply by 2, then add 5.
      3. 162   The second differences go up by 2 each time.

    BONUS: PATTERNS THAT BREAK
    Each of these keeps to a simple rule for long enough to fool you.

      5, 8, 13, 21, 34, 55, 88
         It looks like this: Add up the last two terms.
         That works for 6 terms. But the next is 88, not 89!
         The real rule: The third differences go up by 1 each time.
      1, 2, 4, 8, 16, 31, 57
         It looks like this: Each time, multiply by 2.
         That works for 5 terms. But the next is 31, not 32!
         The real rule: The third differences go up by 1 each time.
      10, 20, 30, 40, 50, 80, 70, 160
         It looks like this: Each time, add 10.
         That works for 5 terms. But the next is 80, not 60!
         The real rule: Two strands take turns. In the first, add 20. In the second, multiply by 2.
      2, 3, 6, 11, 18, 19, 54, 27
         It looks like this: The differences go up by 2 each time.
         That works for 5 terms. But the next is 19, not 27!
         The real rule: Two strands take turns. In the first, multiply by 3. In the second, add 8.

    Made with --seed 1 --count 3

"Ruled out" names a wrong rule that a pupil might try, and says where it fails. The last line is the footer, and its options make the same booklet again, so you can always get a lost key back.

To hand the sheet out, save the booklet as A4 pages of SVG, which you can open and print in a web browser. The saved key draws each rule as labeled arcs between the terms.

    $ out/what-comes-next --seed 1 --count 3 --out tmp/week-1
    puzzles-1.svg
    key-1.svg
    bonus-1.svg

**Saving replaces the booklet that's already in that folder, with no warning, even a page that you edited in place.** It removes that booklet's extra pages too. To keep a page, rename it first, as in key-2027.svg, or save in another folder. All other files are left alone, and nothing is saved if one of them has a name that a page needs.

## Options

| Option | What it does |
|-|-|
| `--seed N` | It chooses the puzzles. Without it, the program picks a seed and puts it in the footer. |
| `--count N`, `-n N` | It makes this many puzzles, in place of 12. There are about 1,800 easy ones, and more of the others. |
| `--grade NAME` | It makes only `easy`, `medium` or `hard` puzzles. Without it, they're shared evenly among the grades, easiest first, and any left over go to the easier grades. |
| `--two` | It asks for the next two numbers. |
| `--out FOLDER`, `-o FOLDER` | It saves the pages and lists their names, in place of printing the text. |
| `--own FILE` | It adds your own questions to the booklet. |
| `--check FILE` | It says whether your own questions are fair. It takes no other option. |

Every puzzle shows five to nine terms, and no two sequences in a booklet share four terms in a row.

With `--two`, each puzzle gets a second blank, and the key has both numbers. A puzzle keeps its single blank, with no message, if it already shows nine terms, if the second number would be outside 1 to 9999, or if that number would have two answers. For example, after 5, 8, 13, 21, 34, every rule that fits gives 55, but then one gives 89 and another 88.

The program exits with 0 when all is well, and otherwise with one of these codes.

| Code | What it means |
|-|-|
| 1 | There aren't enough different puzzles, `--check` found an unfair question, or `--own` can't use a question. |
| 2 | An option is wrong or was given twice, or your file is unreadable, has a bad line or has no questions. |
| 3 | The pages or the text couldn't be written. |
| 141 | Whatever was reading the output stopped early. |

## Your own questions

Write one question on each line of a file, with three to nine terms and then your answer. The numbers run from 1 to 9999, and the first three can't all be equal. Spaces are optional, and lines that are blank or begin with `#` are skipped. These commands write such a file and check it.

    $ printf '# Chapter 3\n2, 4, 8 = 16\n' > mine.txt
    $ out/what-comes-next --check mine.txt
    Line 2: 2, 4, 8 = 16 is not fair.
      16: Each time, multiply by 2.
      10: Take turns: add 2, then add 4.
      14: The differences go up by 2 each time.
      Ask instead: 2, 4, 8, 16, 32, 64 = 128 (easy)

A question is fair if it shows at least five terms, every rule that fits them gives your answer, and the simplest of those rules is confirmed by spare terms. The report lists the answers that a pupil could defend. It repairs an unfair question by continuing the rule that's listed for your answer, if that makes a fair puzzle within nine terms and 1 to 9999. No other rule is tried, so a question that "cannot be made fair" may still have a repair by another one.

`--own` puts your questions first within their grades, and says on standard error which lines it repaired. `--count` and `--grade` then govern only the other puzzles, and the count may be 0.

    $ out/what-comes-next --own mine.txt --seed 1 --count 4 --out tmp/week-2
    what-comes-next: line 2 isn't fair, so the booklet asks instead: 2, 4, 8, 16, 32, 64 = 128
    puzzles-1.svg
    key-1.svg
    bonus-1.svg

Made puzzles and bonus patterns that share four terms in a row with yours are replaced. If one of yours has no repair, or two of them share four terms in a row, no booklet is printed or saved.

The footer has your file's name but not its questions, so keep the file, and type the footer's options in its folder to make that booklet again. The name is quoted where a shell needs that, as in `--own 'Ann'\''s week.txt'`, and one that begins with `-` gets `./` in front. A name with control characters, or bytes that aren't UTF-8, can't be typed back, since the footer shows each of those as �.

## The catalog

The rules are listed from the simplest, and the key gives the first one that fits. A rule is confirmed by two terms beyond those that define it, or by four where two moves or strands take turns. A rival rule may use any whole numbers, however large, including negative ones. Only the weights in the weighted sum have to be positive.

| Grade | Rule | Example | Terms that define it |
|-|-|-|-|
| easy | Add a number | 3, 7, 11, 15 | 2 |
| easy | Multiply by a number | 2, 6, 18, 54 | 2 |
| easy | Add two numbers in turn | 1, 6, 4, 9, 7 | 3 |
| medium | Constant second differences | 1, 4, 9, 16 | 3 |
| medium | Sum of the last two terms | 1, 1, 2, 3, 5 | 2 |
| medium | Two strands that each add | 1, 30, 4, 25, 7, 20 | 4 |
| medium | Two moves in turn, where one or both multiply | 1, 4, 8, 11, 22 | 3 |
| medium | Multiply by a number that goes up by one | 1, 2, 6, 24 | 2 |
| medium | Multiply, then add | 1, 3, 7, 15 | 3 |
| hard | Two strands, where one or both multiply | 3, 40, 6, 35, 12, 30 | 4 |
| hard | Sum of the last three terms | 1, 1, 2, 4, 7 | 3 |
| hard | Sum of the last two terms and a number | 1, 1, 3, 5, 9 | 3 |
| hard | Constant third differences | 1, 8, 27, 64, 125 | 4 |
| hard | Weighted sum of the last two terms | 1, 2, 5, 12, 29 | 4 |
| hard | Constant fourth differences | 1, 2, 4, 8, 16, 31 | 5 |

Nothing is promised about rules outside this list, such as adding the digits or multiplying by a fraction, apart from the primes. If the shown terms are primes in rising order with none skipped, and the primes that follow differ from the key's answers, the key has a warning with a prime for each blank.

      2. 25    Take turns: add 2, then add 4.
               Also accept 29: These are the primes, in order.

`--check` gives the same warning for a fair question or a repair. The primes change no verdict, repair or grade. A falling run of primes, such as 23, 19, 17, 13, 11, 7, 5, gets no warning.

## What's proved

The compiler proves these statements for every input. Puzzles are drafted at random and checked as the program runs, and it's that check that is proved.

- **Every puzzle has one answer.** Every rule in the catalog that fits the shown terms fills every blank as the key does. The terms and answers are whole numbers from 1 to 9999, and they follow the key's rule.
- **The key's rule and grade are fair.** The rule is the simplest that fits, no rule that fits has an easier grade, and spare terms confirm it.
- **With `--two`, a puzzle has a second answer** in every case but the three above.
- **The rival for "Ruled out" and each bonus pattern** hold for as many terms as stated, and then give the stated wrong number. A bonus pattern holds for at least five terms, and its real rule fits them all.
- **A pupil who continues a rising run of primes** has written either the answers or the primes that are worked out for the warning.
- **Your question is called fair exactly when it is,** and no answer that a pupil could defend is left off its list. A repair begins with your terms and your answer, and stops as soon as it's fair.
- **A booklet has the puzzles that were asked for,** in the right grades and easiest first, with all of yours among them.
- **The arcs that are worked out for a rule** have the right arithmetic, and explain every term that the rule makes.

The proofs take the catalog's table as given. They don't say that enough puzzles or any bonus patterns will be found. Overflow and indexes are checked as the program runs, so a mistake there would stop it, and not print a wrong number. `stet prove --list-claims` prints the exact claims.

## What's only tested

- **The words and the pages are tested,** since the proofs end at numbers and rules, and don't say that the right ones are shown. A separate reader follows each sentence as a pupil would, with its own copy of the catalog's table and its own list of primes. Saved pages are read back, and each arc is traced to its numbers and worked out. No test renders a page or measures the width of its text.
- **Saving is tested** with other people's files in the folder, two runs at once, and a sample of simulated kills, power cuts and disk failures.
- **The footer is tested** by running its options again, in a real shell too. Several booklets are pinned, so that old footers keep their keys.
- **The choice of puzzles is tested.** The kinds take turns, no two sequences share four terms in a row, the bonus page is full and fits on one page, and `--two` changes no puzzle.
- **The command is tested,** including its options, messages and exit codes, how it reads your file, and that `--own` repairs a question as `--check` does.

## For a programmer

SPEC.md is the owner's brief, and NOTES.md has the rules that a change has to keep. A change has to pass `stet prove --thorough` and then `stet test --thorough --scripts`.

| The job | Its modules in src/ |
|-|-|
| Defining and fitting the rules | catalog, grading, fitting, rivals, primes |
| Making puzzles and choosing a booklet | puzzle, drafting, surprise, overlap, booklet |
| Checking the tutor's questions | questions, defensible, verdict, report, own |
| Putting a booklet into words | exercise, wording, printout |
| Drawing its pages | pictures, paper, arcs, diagram |
| Running the command and saving | main, refusal, saving, marks |

A module's tests are beside it. The tests of the whole command are in src/command/, with a file for each subject, and test/run.sh gives the built program its largest inputs. The tests' own readers are reader.tests, svg.tests and tracing.tests, and they mustn't import the code that they check.
