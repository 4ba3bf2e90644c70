# What Comes Next

Makes number sequence puzzles that have just one answer. It builds a rule, fits every other rule in its catalog to the same opening, and shows more terms until no rival gives a different answer. The key draws each rule as labeled arcs, and names the last rival to drop out. Rivals that last a long time go on a bonus page of patterns that break, such as 1, 2, 4, 8, 16, 31.

## Running it

    stet release -o out/what-comes-next

    out/what-comes-next                                # print 12 new puzzles, the key and the bonus
    out/what-comes-next --seed 7 --count 6 --grade hard
    out/what-comes-next --seed 7 --out tmp/week-1      # save A4 pages of SVG

`--out` saves puzzles-1.svg, key-1.svg, bonus-1.svg and any further pages, and prints their names. It replaces a booklet that's already in that folder, and removes that one's extra pages. Every page ends with the options that make it again.

It exits with 1 if it can't find that many different puzzles (there are about 1,800 easy ones, and more of the others), 2 for a wrong option, and 3 if it can't write.

## The catalog

The rules are listed from the simplest. A rival may use any whole numbers, however large, including negative ones. Only the weights in the weighted sum have to be positive.

| Grade | Rule | Example | Terms that define it |
|-|-|-|-|
| easy | Add a number | 3, 7, 11, 15 | 2 |
| easy | Multiply by a number | 2, 6, 18, 54 | 2 |
| easy | Add two numbers in turn | 1, 6, 4, 9, 7 | 3 |
| medium | Constant second differences | 1, 4, 9, 16 | 3 |
| medium | Sum of the last two terms | 1, 1, 2, 3, 5 | 2 |
| medium | Two strands that each add | 1, 30, 4, 25, 7, 20 | 4 |
| medium | Two moves in turn, where one or both multiply | 1, 4, 8, 11, 22 | 3 |
| medium | Multiply by a number that goes up by one | 1, 2, 6, 24 | 2 |
| medium | Multiply, then add | 1, 3, 7, 15 | 3 |
| hard | Two strands, where one or both multiply | 3, 40, 6, 35, 12, 30 | 4 |
| hard | Sum of the last three terms | 1, 1, 2, 4, 7 | 3 |
| hard | Sum of the last two terms and a number | 1, 1, 3, 5, 9 | 3 |
| hard | Constant third differences | 1, 8, 27, 64, 125 | 4 |
| hard | Weighted sum of the last two terms | 1, 2, 5, 12, 29 | 4 |
| hard | Constant fourth differences | 1, 2, 4, 8, 16, 31 | 5 |

Nothing is promised about rules outside this list, such as the primes or multiplying by a fraction.

## What's proved

For every puzzle that the program can make:
- Its terms and its answer are whole numbers from 1 to 9,999, and they follow the key's rule exactly.
- Every rule in the catalog that fits the shown terms gives the same answer, whatever its numbers are.
- At least two terms are shown beyond those that define the key's rule.
- No rule that fits comes earlier in the list than the key's, or has an easier grade.
- A bonus pattern fits at least five terms, and at least two more than define it, and then gives a number that isn't the next term. The real rule comes later in the list, and has all the guarantees above.

The search for rivals is proved to miss none. Each random draft is checked against them as the program runs. It's proved that a draft with a fair opening gives a puzzle, and that the puzzle shows the shortest such opening.

The list's order, its grades and its counts of defining terms are definitions that the proofs rely on. The counts are proved to be enough to fix a rule's numbers once its operations are known, apart from two cases: multiply-then-add from two equal terms, and a weighted sum whose first three terms have a steady ratio.

## What's only tested

The wording of the rules, the arithmetic on the arcs, that the text and the pictures show the puzzles that were made, the choice and number of puzzles, and saving the files.
