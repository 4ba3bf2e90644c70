# What Comes Next

Makes number sequence puzzles that have just one answer. It builds a rule, fits every other rule in its catalog to the same opening, and shows more terms until no rival gives a different answer. The key draws each rule as labeled arcs, and names the last rival to drop out, of those that a pupil might try. Rivals that last a long time go on a bonus page of patterns that break, such as 1, 2, 4, 8, 16, 31. It also checks and repairs your own questions, and puts them on the sheet.

## Running it

    stet release -o out/what-comes-next

    out/what-comes-next                                # print 12 new puzzles, the key and the bonus
    out/what-comes-next --seed 7 --count 6 --grade hard
    out/what-comes-next --seed 7 --out tmp/week-1      # save A4 pages of SVG
    out/what-comes-next --seed 7 --two                 # ask for the next two numbers
    out/what-comes-next --check mine.txt               # are my questions fair?
    out/what-comes-next --own mine.txt --count 4       # a booklet of mine, and 4 more

`--out` saves puzzles-1.svg, key-1.svg, bonus-1.svg and any further pages, and prints their names. It replaces a booklet that's already in that folder, and removes that one's extra pages. It leaves all other files alone, and saves nothing if one of them has a name that a page needs. Every page ends with the options that make it again.

**Saving replaces a page that you edited in place, with no warning.** To keep your edits, rename the page first, as in key-2027.svg, or save in another folder.

It exits with 1 if it can't find that many different puzzles (there are about 1,800 easy ones, and more of the others), 2 for an option that's wrong or given twice, 3 if it can't write, and 141 if what's reading its output stops early.

## The next two numbers

`--two` makes the same puzzles and bonus page, and gives each puzzle a second blank, whether it's made or yours. The key has both numbers. A puzzle keeps its single blank, with no message, if:
- it already shows nine terms,
- the second number would be outside 1 to 9999, or
- the second number would have two answers. After 5, 8, 13, 21, 34, every rule that fits gives 55, but then one gives 89 and another 88. That happens to about one made puzzle in 600.

## Your own questions

Write one on each line: three to nine terms, and then your answer. Numbers run from 1 to 9999, and the first three can't all be equal. Spaces are optional, and lines that are blank or begin with `#` are skipped. A bad line, or a file that's unreadable or has no questions, exits with 2.

    # Chapter 3
    2, 4, 8 = 16

`--check FILE` takes no other option. It says whether each question is fair, and lists the answers that a pupil could defend. It repairs an unfair one by continuing the rule that gives your answer, if that makes a fair puzzle within nine terms and 1 to 9999. It exits with 0 if all are fair, and otherwise 1.

    Line 2: 2, 4, 8 = 16 is not fair.
      16: Each time, multiply by 2.
      10: Take turns: add 2, then add 4.
      14: The differences go up by 2 each time.
      Ask instead: 2, 4, 8, 16, 32, 64 = 128 (easy)

`--own FILE` puts your questions first within their grades, and says on standard error which lines it repaired. `--count` and `--grade` then govern only the other puzzles, and the count may be 0. Made puzzles and bonus patterns that share four terms in a row with yours are replaced. It exits with 1, and prints and saves nothing, if one of yours has no repair or two of them share four terms in a row. The footer has the file's name but not its questions, so keep the file to make that booklet again.

The footer's options can be typed into a shell in that file's folder. The name is quoted where it needs to be, as in `--own 'Ann'\''s week.txt'`, and one that begins with `-` gets `./` in front. A name with control characters, or bytes that aren't UTF-8, can't be typed back, since the footer shows each of those as �.

## The catalog

The rules are listed from the simplest. A rival may use any whole numbers, however large, including negative ones. Only the weights in the weighted sum have to be positive.

| Grade | Rule | Example | Terms that define it |
|-|-|-|-|
| easy | Add a number | 3, 7, 11, 15 | 2 |
| easy | Multiply by a number | 2, 6, 18, 54 | 2 |
| easy | Add two numbers in turn | 1, 6, 4, 9, 7 | 3 |
| medium | Constant second differences | 1, 4, 9, 16 | 3 |
| medium | Sum of the last two terms | 1, 1, 2, 3, 5 | 2 |
| medium | Two strands that each add | 1, 30, 4, 25, 7, 20 | 4 |
| medium | Two moves in turn, where one or both multiply | 1, 4, 8, 11, 22 | 3 |
| medium | Multiply by a number that goes up by one | 1, 2, 6, 24 | 2 |
| medium | Multiply, then add | 1, 3, 7, 15 | 3 |
| hard | Two strands, where one or both multiply | 3, 40, 6, 35, 12, 30 | 4 |
| hard | Sum of the last three terms | 1, 1, 2, 4, 7 | 3 |
| hard | Sum of the last two terms and a number | 1, 1, 3, 5, 9 | 3 |
| hard | Constant third differences | 1, 8, 27, 64, 125 | 4 |
| hard | Weighted sum of the last two terms | 1, 2, 5, 12, 29 | 4 |
| hard | Constant fourth differences | 1, 2, 4, 8, 16, 31 | 5 |

Nothing is promised about rules outside this list, apart from the primes. If the shown terms are primes in rising order with none skipped, and the primes that follow differ from the key's answers, the key has a warning under the rule, with a prime for each blank:

      2. 25    Take turns: add 2, then add 4.
               Also accept 29: These are the primes, in order.

`--check` ends a question's report with the same line, if it applies to a fair question or to its repair. The primes change no verdict, repair or grade. A falling run of primes, such as 23, 19, 17, 13, 11, 7, 5, gets no warning. Other rules outside the catalog, such as adding the digits or multiplying by a fraction, get no warning.

## What's proved

For every puzzle that the program can make, suggest or take from your file:
- Its terms and its answer are whole numbers from 1 to 9,999, and they follow the key's rule exactly.
- Every rule in the catalog that fits the shown terms gives the same answer, whatever its numbers are.
- At least two terms are shown beyond those that define the key's rule, or four where two moves take turns. Once the rule's operations are known, the defining terms leave no choice of its numbers.
- No rule that fits comes earlier in the list than the key's, or has an easier grade.
- A rival is found for the key's "Ruled out" line exactly when some rule in the catalog gets a term right beyond those that define it, and then gets a shown term wrong. It's the one that lasts longest, or the simplest of those. The place where it breaks, and the number that it gives there, are right.

For the answers to a puzzle's blanks:
- When two are asked for, there are two exactly when the puzzle shows fewer than nine terms, the second number is from 1 to 9,999, and every rule that fits the shown terms agrees on it. Otherwise there's one.
- The first is the puzzle's usual answer, and the second is what the key's rule gives after it.
- A pupil who follows any rule in the catalog that fits the shown terms gets all of them.

For the primes to accept, as they're worked out from a puzzle's terms and answers:
- There are some only if the terms are a rising run of primes. They continue that run, one for each blank, and differ from the answers.
- A pupil who correctly continues such a run has written either those primes or, if there are none, the answers.

That the keys and `--check` show those primes, in the right place, is only tested. It's tried for every puzzle that is a run of primes.

For each pattern on the bonus page:
- It fits at least five terms, with as many to spare as a key's rule needs, and then gives a wrong number.
- It's the rival that lasts longest, or the simplest of those. NOTES.md says what counts as a rival.
- The real rule comes later in the list. It fits all the terms, is confirmed like a key's rule, and is the simplest that fits.

A question is fair if it shows at least five terms, every rule that fits them gives its answer, and the simplest of those rules has the terms to spare that a key's rule needs. For each question that `--check` has read:
- It's called fair exactly when it is, and is then kept as you wrote it. The check passes exactly when all of them are.
- The listed answers are those of every rule that fits your terms and needs no more to define it. Each comes once, with the simplest such rule, simplest first.
- A repair shows your terms and then your answer, and at most nine terms in all. It follows the rule that's listed for your answer, and stops as soon as the question is fair.
- An unfair question gets no repair only if your answer isn't listed, or if its listed rule leads to no fair puzzle within the limits. No other rule is tried, so a question that "cannot be made fair" may still have a repair by another one.

If `--own` accepts your file, each question becomes a fair puzzle that begins with your terms and then your answer. That it's left alone if it's fair, and otherwise gets the same repair as in `--check`, is only tested.

For the arcs that are worked out from a rule and a row of numbers that follow it:
- Each arc's arithmetic gives the number that it points to. Where several arcs make a sum, each quotes the term that it starts from, and together they add up.
- Every number in the row that the rule makes has an arc into it.
- Each arc starts from a number that the rule uses, and does to it just what the rule does.
- A table of differences has every row in full, down to the constant one.

That the key and the bonus page use the right rule and the whole row, including each answer and a pattern's wrong guess, is only tested.

A booklet that's made has one puzzle for each of your questions, and as many more as were asked for. They run easiest first, and each shows five to nine terms. Yours begin their grades, in the file's order. The others are all of the grade that was asked for, or else shared evenly, with any left over going to the easier grades. It has at most four bonus patterns, each of a different kind.

Puzzles are drafted at random, and each draft is checked as the program runs. The check is proved to miss no rival, to accept any draft that becomes fair as more of it is shown, and to stop as soon as it does. For a bonus pattern, it starts looking after the break.

### Where the proofs stop

- They end at numbers and rules. Turning those into sentences, labels and drawings is only tested.
- They take the table above as given: its order, its grades and its counts of defining terms. The same goes for how many terms each rule starts from, and how many confirm it. Tests compare all of those with a separate table. The order of equally simple rules is also taken as given, and tested by examples.
- They don't say that enough puzzles will be found, or any bonus patterns.
- They're about runs that finish. Overflow and indexes are checked at run time, so a mistake there would stop the program, and not print a wrong number.

## What's only tested

- **The words.** A reader that knows only the sentences (src/reader.tests) follows each kind of rule on generated terms. It also follows every sentence of generated booklets, printed and saved, and has to reach the terms, the answers, the grade, the rival's wrong number and the bonus pattern's break.
- **The pages.** The SVG is read back (src/svg.tests), and its numbers, badges, words and footers are compared with the booklet. Tiles have to keep apart and inside the margins. The bonus has to be one page, for 45 seeds that include the tallest found. The width of text isn't measured, and no test renders a page.
- **The drawn arcs.** Each is traced by its coordinates to its tiles and its label, and worked out from the label's text (src/tracing.tests), in the key and on the bonus page. A sum of three is drawn as a band under its terms with one arc to the sum, and none of those may cross.
- **`--two`:** that the sheet has a blank for each answer in the key, printed and saved, and that the puzzles and bonus patterns are the same as without it. Every byte of three booklets without it is pinned, printed and saved.
- **The footer:** that its options make the same booklet again, for generated names of files, printed and saved. test/run.sh gives it to a real shell, with each printable ASCII character in the name.
- **Your file and its report:** reading the lines, with or without byte-order marks, the report's words, finding two questions that share four terms in a row, and that `--own` refuses a file only for the reasons above.
- **The choice of puzzles:** that the kinds take turns, that no two sequences share four terms in a row, that the bonus page is full and depends only on the seed, apart from patterns that give way to yours, and that the same options make the same booklet. Four booklets are pinned, so that they stay as they were first made. Which bonus patterns are preferred is checked for just one seed.
- **The command and saving:** options, that each is refused the second time, exit codes, spellings of the folder, each file's name and contents, that other files are left alone, and that no old page stays. A sample of simulated kills, power cuts and disk failures has to mix no booklets, and running again has to mend it. Two runs at once have to take turns. test/run.sh saves 4,800 puzzles with the built program, with and without `--two`, and checks and saves a file of 6,000 questions.
