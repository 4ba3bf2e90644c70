# Notes

## Open questions
- **Should a falling run of primes get the warning too?** A tutor's `23, 19, 17, 13, 11, 7, 5 = 1` is fair (subtract 4, then 2), and a pupil who counts down the primes writes 3. The ticket promises that a pupil who continues "a run of primes" finds their numbers in the key, but gives the line only for rising ones, so a falling run has none.

## Rules that must always hold
1. No question has two answers: every rule in the catalog that fits the shown terms gives the answer in the key, and both answers where there are two blanks.
2. Every term is an exact whole number, and the key's rule really produces the shown terms and each answer.
3. Nobody has to guess a rule: at least two shown terms confirm it, beyond those that define it.
4. No puzzle is graded harder than the simplest rule that fits it, and that's the rule the key explains.
5. A pattern on the bonus page really holds for as long as the page says, and really breaks there.
6. The arithmetic on every arc, in the key and on the bonus page, is right for the numbers that it's drawn between.
7. Saving never changes or removes a file that isn't a booklet's page.
8. Saving never leaves pages of two booklets in a folder, so a sheet is never beside another's key.
9. A tutor's own question is called fair exactly when it is, and every puzzle of theirs that's suggested or printed has all of a made puzzle's guarantees.
10. A repair only adds terms: it begins with the tutor's terms and then their answer, and adds no more than it needs.
11. Without `--own`, the same options always make the same puzzles, answers and bonus patterns, so the footer of a sheet that's already printed still gives its key.
12. Every puzzle has as many blanks on the sheet as it has answers in the key, and a second answer is what the key's rule gives after the first.
13. `--two` changes no puzzle, shown term, order, grade or bonus pattern, and nothing of it shows in a booklet that's made without it.
14. No option is silently dropped. One that's given twice, in either spelling and even with the same value, is named and refused, and nothing is printed or saved.
15. A pupil who correctly continues a rising run of primes always finds their numbers in the key.
16. A footer's options, typed into a shell in the folder of the tutor's file, make that booklet again, unless the file's name can't be typed.

## Other rules that a user would notice
- The catalog is README.md's list, and the "simplest" rule is the one that comes first in it. Its rules aren't applied to the differences, so 1, 2, 3, 6, 11, 20 has only the answer 37.
- A puzzle shows five to nine terms. Five is the least, since endless rules of fourth differences fit any four.
- No puzzle begins with three equal terms.
- `--help` prints the help and makes nothing. It isn't refused if it's repeated, and an option after it may not be checked.
- With `--two`, the instruction speaks of blanks and the printed key's answers take 12 columns, even if no puzzle has two blanks. "Ruled out" is always lined up under the rule. Without `--two`, it's one column short from puzzle 1000 on, though "Also accept" isn't.
- Without `--grade`, the made puzzles are shared evenly among the grades, easiest first, and any left over go to the easier grades.
- Within a grade the kinds of rule take turns, and a rule that hasn't been used is preferred. Only made puzzles count for that.
- No two sequences in a booklet share four terms in a row. A puzzle's first answer counts as a term. Its second doesn't, and nor does a bonus pattern's wrong guess. Shorter overlaps are allowed, even if they hint at an answer.
- The bonus page has up to four patterns, each of a different kind. It prefers terms up to 200, and then the patterns that were confirmed most often. It depends only on the seed, and comes from drafts of its own and not from the sheet's puzzles. A pattern that shares four terms with one of the tutor's puzzles is dropped, the others stay, and its replacement goes last.
- A rival is a rule that fits the terms that would define it, gets at least one term right beyond those that it starts from, and then disagrees with a shown term.
- The key names only a rival that got a term right beyond those that define it: the one that lasted longest, or the simplest of those. If there's none, it has no "Ruled out" line. A rival's prediction may be zero or negative.
- In the saved key, "Also accept" is between the rule and its drawing, in the rule's size of type.
- Every page of the saved sheet has lines for a name and date, and the printed text has none. The saved bonus page draws arcs for both the pattern and the real rule, in smaller type than the key so that it stays one page. It would run on to a second before it shrank any further.
- `--check` lists each answer once, with the simplest rule that gives it, from the rules that fit the terms and need no more than those to define them. Among equally simple rules, adding comes before multiplying, first move first.
- A repair follows the rule that's listed for the tutor's answer, even if another rule would be fair sooner.
- In a file of questions, a comment may be indented and in any encoding. Byte-order marks are skipped at the very start of any line, however many there are. Anywhere else in a question, even after an indent, one makes a bad line. A number is just digits, with no sign. Only the first bad line is named.
- `--own` names every line that can't be made fair, and every line that clashes with an earlier one. A question that's written twice clashes with itself.
- The footer quotes a file's name unless it has only ASCII letters, digits, `.`, `_` and `-`. Marks that change the direction of text, and line and paragraph separators, count as control characters there.
- A file counts as an old booklet's page if it has a page's name, and its footer has the options, quoted or not, and that same page number. So a page that was edited in place is replaced, and one that was renamed to keep it, as key-2027.svg, is safe.
- A save that's stopped or fails leaves the old booklet, or some of the pages of the old one or the new one. It may also leave the hidden folder .what-comes-next-unfinished. Running it again mends both.
- A page that's replaced keeps its permissions. If any page of the old booklet is read-only, nothing is saved.
- Two runs that save in one folder take turns, however they spell it, and the later one's booklet stays. On a disk that has no locks they can't, so rule 8 holds there only for one run at a time.
