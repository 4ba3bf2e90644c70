# Notes

## Open questions
- **Which rules are in the catalog?** SPEC.md names four kinds and no list. README.md has the list that was chosen. A rule's own numbers have no limit, so a rival counts however large or odd they are.
- **Does "whole numbers" include zero and negatives?** A puzzle's terms and its answer are taken to be positive. A rival may predict any whole number.
- **Is each strand a rule of its own, to be confirmed twice?** It's taken to be. A rule that alternates between two moves gets four confirming terms, two for each move.
- **Which rule is "simplest"?** The one that comes first in the catalog's list, which runs from easy to hard.
- **How long is a "long agreement"?** Five terms or more, and enough to confirm the pattern that then breaks.
- **May one sequence hint at another's answer?** It's taken that a short overlap may. With `--seed 1059` the sheet asks for what follows 1, 1, 2, 3, 5, 8, and the bonus page has 5, 8, 13 under the same rule. That happens in about 1 booklet of 600. In about 1 of 20, a bonus pattern and its wrong guess share four terms with a puzzle. Ruling these out would change the puzzles that those seeds make, so the footer of a sheet that's already printed would no longer give its key.
- **Should the catalog apply its rules to the differences too?** It doesn't. So 1, 2, 3, 6, 11, 20 has the answer 37, as a sum of three, though its differences 1, 1, 3, 5, 9 follow "add the last two, and 1" and lead to 35. About 1 booklet in 200 has such a puzzle. Adding these rivals would also change what some seeds make.

## Rules that must always hold
1. No question has two answers: every rule in the catalog that fits the shown terms gives the answer in the key.
2. Every term is an exact whole number, and the key's rule really produces the shown terms and the answer.
3. Nobody has to guess a rule: at least two shown terms confirm it, beyond those that define it.
4. No puzzle is graded harder than the simplest rule that fits it, and that's the rule the key explains.
5. A pattern on the bonus page really holds for as long as the page says, and really breaks there.
6. The arithmetic on every arc, in the key and on the bonus page, is right for the numbers that it's drawn between.
7. Saving never changes or removes a file that isn't a booklet's page.
8. Saving never leaves pages of two booklets in a folder, so a sheet is never beside another's key.

## Other rules that a user would notice
- A puzzle shows five to nine terms. Five is the least, since endless rules of fourth differences fit any four.
- No puzzle begins with three equal terms.
- Without `--grade`, the puzzles are shared evenly among the grades, easiest first, and any left over go to the easier grades.
- Within a grade the kinds of rule take turns, and a rule that hasn't been used is preferred.
- No two sequences in a booklet share four terms in a row. A puzzle's answer counts as a term, and a bonus pattern's wrong guess doesn't.
- The bonus page has up to four patterns, each of a different kind. It prefers terms up to 200, and then the patterns that were confirmed most often. It depends only on the seed, and comes from drafts of its own and not from the sheet's puzzles.
- A rival is a rule that fits the terms that would define it, gets at least one term right beyond those that it starts from, and then disagrees with a shown term.
- The rival that the key names is the one that fitted the most terms before it disagreed, or the simplest of those. Its prediction may be negative.
- A file counts as an old booklet's page if it has a page's name, and its footer has the options and that same page number. So a page that was edited in place is replaced, and one that was renamed to keep it, as key-2027.svg, is safe.
- A save that's stopped or fails leaves the old booklet, or some of the pages of the old one or the new one. It may also leave the hidden folder .what-comes-next-unfinished. Running it again mends both.
- A page that's replaced keeps its permissions. If any page of the old booklet is read-only, nothing is saved.
- Two runs that save in one folder take turns, and the later one's booklet stays. On a disk that has no locks they can't, so rule 8 holds there only for one run at a time.
