# Notes

## Open questions
- **Which rules are in the catalog?** SPEC.md names four kinds and no list. README.md has the list that was chosen. A rule's own numbers have no limit, so a rival counts however large or odd they are.
- **Does "whole numbers" include zero and negatives?** A puzzle's terms and its answer are taken to be positive. A rival may predict any whole number.
- **Is each strand a rule of its own, to be confirmed twice?** It's taken to be. A rule that alternates between two moves gets four confirming terms, two for each move.
- **Which rule is "simplest"?** The one that comes first in the catalog's list, which runs from easy to hard.
- **How long is a "long agreement"?** Five terms or more, and enough to confirm the pattern that then breaks.

## Rules that must always hold
1. No question has two answers: every rule in the catalog that fits the shown terms gives the answer in the key.
2. Every term is an exact whole number, and the key's rule really produces the shown terms and the answer.
3. Nobody has to guess a rule: at least two shown terms confirm it, beyond those that define it.
4. No puzzle is graded harder than the simplest rule that fits it, and that's the rule the key explains.
5. A pattern on the bonus page really holds for as long as the page says, and really breaks there.
6. The arithmetic on every arc, in the key and on the bonus page, is right for the numbers that it's drawn between.
7. Saving never changes or removes a file that isn't a booklet's page.
8. Saving never leaves pages of two booklets in a folder, so a sheet is never beside another's key.

## Other rules that a user would notice
- A puzzle shows five to nine terms. Five is the least, since endless rules of fourth differences fit any four.
- No puzzle begins with three equal terms.
- Without `--grade`, the puzzles are shared evenly among the grades, easiest first, and any left over go to the easier grades.
- Within a grade the kinds of rule take turns, and a rule that hasn't been used is preferred.
- No two sequences in a booklet share four terms in a row, so neither a puzzle nor the bonus page gives away another's answer.
- The bonus page has up to four patterns, each of a different kind. It prefers terms up to 200, and then the patterns that were confirmed most often. It depends only on the seed, and comes from drafts of its own and not from the sheet's puzzles.
- A rival is a rule that fits the terms that would define it, gets at least one term right beyond those that it starts from, and then disagrees with a shown term.
- The rival that the key names is the one that fitted the most terms before it disagreed, or the simplest of those. Its prediction may be negative.
- A file counts as an old booklet's page if it has a page's name, and its footer has the options and that same page number. So a page that was edited in place is replaced, and one that was renamed to keep it, as key-2027.svg, is safe.
- A save that's stopped or fails leaves the old booklet, or some of the pages of the old one or the new one. It may also leave the hidden folder .what-comes-next-unfinished. Running it again mends both.
- A page that's replaced keeps its permissions. If any page of the old booklet is read-only, nothing is saved.
- Two runs that save in one folder take turns, and the later one's booklet stays. On a disk that has no locks they can't, so rule 8 holds there only for one run at a time.
