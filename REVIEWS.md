# Reviews

## 2027-01-09, at c380ced

One small bug, in a folder's name. I found no wrong number, grade or drawing, no mixed booklet and no panic.

### Bugs

1. **`--out` can't save in a folder whose path ends in `/.`**
   - Input: `mkdir week`, and then `what-comes-next --seed 1 --out week/.`. It's the same with `./.` and `"$PWD/."`.
   - Right answer: the booklet is saved in week, as it is with `week`, `week/` or `week/./`. They all name the same writable folder, and README.md keeps exit 3 for when it can't write. `.` and `..` work too.
   - What it did: it saved nothing, and exited with 3, saying `the output is incomplete: "(an invalid path, such as one with a name that's empty, . or .., or contains a slash)": the path or the operation is invalid`. If the folder was missing, it was made and left empty. Nothing is lost.

### For the owner to decide

These follow the tickets or the notes, but could hurt a tutor or a pupil. The worst is first.

1. **A puzzle can show seven primes in a row, and mark the next prime wrong.** Puzzle 2 of `--seed 2436` is 5, 7, 11, 13, 17, 19, 23. The key has 25 (add 2, then add 4), and a pupil who sees the primes writes 29. It was on 14 of 20,000 usual sheets. `--check` also turns the question about primes `5, 7, 11 = 13` into that same puzzle, with 25. The primes are outside the catalog, as README.md says. Should this opening be kept out anyway?
2. **A page that was edited in place is replaced with no warning.** I added "Due Friday" to a saved puzzles-1.svg, and saved another seed in that folder. It exited with 0, and the edit was gone. NOTES.md says so, but README.md doesn't.
3. **"It cannot be made fair" isn't always true.** `--check` says it of `3, 5, 1 = 9`, and `--own` would refuse the file. Yet `3, 5, 1, 9, 15, 25 = 49`, which adds the last three terms, is called fair. Only the simplest rule that gives 9 is tried, as the ticket asked. There were 27 such questions among 60,000 generated ones.
4. **The footer can't be typed back as it stands if the file's name has a space.** It reads `--own my week.txt`, and those options exit with 2 until the name is quoted.
5. **Another puzzle can show a second answer.** In `--seed 4820 --two`, puzzle 1 ends 18, 21, __, __ and puzzle 4 begins 18, 21, 23, 26, which gives away both blanks. The ticket allows it, and it was on 2 of 20,000 usual sheets.

### What I tried

- **A separate model of the catalog,** in Python. It agreed with `--check` on 60,000 generated questions: the verdicts, grades, listed answers and repairs. It agreed on the answers, blanks, grades, overlaps and bonus breaks of 5,000 booklets with `--two`, of one with 4,800 puzzles, and of 1,000 whose `--own` file took the seed's own bonus patterns.
- **Pages in a browser.** I measured the text on 1,408 pages, including the key to 5,000 generated questions with terms up to 9999, and 300 bonus pages. None ran past the right margin or into other text. I also looked at a sheet, a key and a bonus page, with nine terms, zero and negative factors, and sums of three.
- **Files of questions:** a byte-order mark, Windows and old Mac line endings, UTF-16, commas for thousands, a link, a pipe, a folder, the program's own output, and names with spaces, markup, a newline or bytes that aren't UTF-8.
- **Saving:** three runs at once (30 times), 60 runs with a kill at a random moment, a page cut short, a hard link to a page, a link as the folder and as the hidden folder, many spellings of a path, and a full standard output.
- **Limits:** the largest and smallest seeds, and more puzzles than each grade has, which is refused within a second.

I didn't try read-only pages or a disk that has no locks.
