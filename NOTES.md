# Notes

## Open questions
There are none.

## Rules that must always hold
1. No question has two answers: every rule in the catalog that fits the shown terms fills every blank as the key does.
2. Every term is an exact whole number. The sheet has one blank for each answer in the key, and the key's rule really produces the shown terms and then those answers.
3. Nobody has to guess a rule: at least two shown terms confirm it, beyond those that define it.
4. No puzzle is graded harder than the simplest rule that fits it, and that's the rule the key explains.
5. A pupil who correctly continues a rising run of primes always finds their numbers in the key.
6. A pattern on the bonus page really holds for as long as the page says, and really breaks there.
7. The arithmetic on every arc, in the key and on the bonus page, is right for the numbers that it's drawn between.
8. A tutor's own question is called fair exactly when it is, and every puzzle of theirs that's suggested or printed has all of a made puzzle's guarantees.
9. A repair only adds terms: it begins with the tutor's terms and then their answer, and adds no more than it needs.
10. `--two` changes no puzzle, shown term, order, grade or bonus pattern.
11. A printed footer still makes its key: typed into a shell, its options make that booklet again. So without `--own`, no later version may change the puzzles, answers or bonus patterns that any options make. With `--own`, they have to be typed in the folder of the tutor's file, and its name has to be one that can be typed.
12. No option is silently dropped. One that's given twice, in either spelling and even with the same value, is named and refused, and nothing is printed or saved.
13. Saving never changes or removes a file that isn't a booklet's page.
14. Saving never leaves pages of two booklets in a folder, so a sheet is never beside another's key. Two runs take turns, however they spell the folder, and the later one's booklet stays. On a disk that has no locks they can't, so there this holds only for one run at a time.

## Other rules that a user would notice

### Puzzles
- The catalog's rules aren't applied to the differences, so 1, 2, 3, 6, 11, 20 has only the answer 37.
- No made puzzle begins with three equal terms.
- Within a grade the kinds of rule take turns, and a rule that hasn't been used is preferred. Only made puzzles count for that.
- When sequences are compared for four terms in a row, a puzzle's first answer counts as a term. Its second doesn't, and nor does a bonus pattern's wrong guess. Shorter overlaps are allowed, even if they hint at an answer.

### The sheet and the key
- Every page of the saved sheet has lines for a name and date, and the printed text has none.
- A rival is a rule that fits the terms that would define it, gets at least one term right beyond those that it starts from, and then disagrees with a shown term. The number that it gives there may be zero or negative. "Ruled out" names only a rival that got a term right beyond those that define it: the one that lasted longest, or the simplest of those. If there's none, the key has no such line.
- With `--two`, the instruction speaks of blanks and the printed key's answers take 12 columns, even if no puzzle has two blanks.
- In the printed key, "Also accept" and "Ruled out" are lined up under the rule, except that without `--two`, "Ruled out" is one column short from puzzle 1000 on. In the saved key, "Also accept" is between the rule and its drawing, in the rule's size of type.
- The footer quotes a file's name unless it has only ASCII letters, digits, `.`, `_` and `-`. Marks that change the direction of text, and line and paragraph separators, count as control characters there.

### The bonus page
- It has up to four patterns, each of a different kind. It prefers terms up to 200, and then the patterns that were confirmed most often. It depends only on the seed, and comes from drafts of its own and not from the sheet's puzzles. When a pattern gives way to one of the tutor's puzzles, the others stay, and its replacement goes last.
- When it's saved, it draws arcs for both the pattern and the real rule, in smaller type than the key so that it stays one page. It would run on to a second before it shrank any further.

### The tutor's questions
- A comment may be indented and in any encoding. Byte-order marks are skipped at the very start of any line, however many there are. Anywhere else in a question, even after an indent, one makes a bad line. A number is just digits, with no sign. Only the first bad line is named.
- `--check` lists each answer once, with the simplest rule that gives it, simplest first, from the rules that fit the terms and need no more than those to define them. Among equally simple rules, adding comes before multiplying, first move first.
- `--own` names every line that can't be made fair, and every line that clashes with an earlier one. A question that's written twice clashes with itself.

### Options and saving
- `--help` prints the help and makes nothing. It isn't refused if it's repeated, and an option after it may not be checked.
- A file counts as an old booklet's page if it has a page's name, and its footer has the options, quoted or not, and that same page number.
- A save that's stopped or fails leaves the old booklet, or some of the pages of the old one or the new one. It may also leave the hidden folder .what-comes-next-unfinished. Running it again mends both.
- A page that's replaced keeps its permissions. If any page of the old booklet is read-only, nothing is saved.
