# Reviews

## 2027-01-09, at c380ced

One small bug, in a folder's name. I found no wrong number, grade or drawing, no mixed booklet and no panic.

### Bugs

1. **`--out` can't save in a folder whose path ends in `/.`**
   - Input: `mkdir week`, and then `what-comes-next --seed 1 --out week/.`. It's the same with `./.` and `"$PWD/."`.
   - Right answer: the booklet is saved in week, as it is with `week`, `week/` or `week/./`. They all name the same writable folder, and README.md keeps exit 3 for when it can't write. `.` and `..` work too.
   - What it did: it saved nothing, and exited with 3, saying `the output is incomplete: "(an invalid path, such as one with a name that's empty, . or .., or contains a slash)": the path or the operation is invalid`. If the folder was missing, it was made and left empty. Nothing is lost.

### For the owner to decide

These follow the tickets or the notes, but could hurt a tutor or a pupil. The worst is first.

1. **A puzzle can show seven primes in a row, and mark the next prime wrong.** Puzzle 2 of `--seed 2436` is 5, 7, 11, 13, 17, 19, 23. The key has 25 (add 2, then add 4), and a pupil who sees the primes writes 29. It was on 14 of 20,000 usual sheets. `--check` also turns the question about primes `5, 7, 11 = 13` into that same puzzle, with 25. The primes are outside the catalog, as README.md says. Should this opening be kept out anyway?
2. **A page that was edited in place is replaced with no warning.** I added "Due Friday" to a saved puzzles-1.svg, and saved another seed in that folder. It exited with 0, and the edit was gone. NOTES.md says so, but README.md doesn't.
3. **"It cannot be made fair" isn't always true.** `--check` says it of `3, 5, 1 = 9`, and `--own` would refuse the file. Yet `3, 5, 1, 9, 15, 25 = 49`, which adds the last three terms, is called fair. Only the simplest rule that gives 9 is tried, as the ticket asked. There were 27 such questions among 60,000 generated ones.
4. **The footer can't be typed back as it stands if the file's name has a space.** It reads `--own my week.txt`, and those options exit with 2 until the name is quoted.
5. **Another puzzle can show a second answer.** In `--seed 4820 --two`, puzzle 1 ends 18, 21, __, __ and puzzle 4 begins 18, 21, 23, 26, which gives away both blanks. The ticket allows it, and it was on 2 of 20,000 usual sheets.

### What I tried

- **A separate model of the catalog,** in Python. It agreed with `--check` on 60,000 generated questions: the verdicts, grades, listed answers and repairs. It agreed on the answers, blanks, grades, overlaps and bonus breaks of 5,000 booklets with `--two`, of one with 4,800 puzzles, and of 1,000 whose `--own` file took the seed's own bonus patterns.
- **Pages in a browser.** I measured the text on 1,408 pages, including the key to 5,000 generated questions with terms up to 9999, and 300 bonus pages. None ran past the right margin or into other text. I also looked at a sheet, a key and a bonus page, with nine terms, zero and negative factors, and sums of three.
- **Files of questions:** a byte-order mark, Windows and old Mac line endings, UTF-16, commas for thousands, a link, a pipe, a folder, the program's own output, and names with spaces, markup, a newline or bytes that aren't UTF-8.
- **Saving:** three runs at once (30 times), 60 runs with a kill at a random moment, a page cut short, a hard link to a page, a link as the folder and as the hidden folder, many spellings of a path, and a full standard output.
- **Limits:** the largest and smallest seeds, and more puzzles than each grade has, which is refused within a second.

I didn't try read-only pages or a disk that has no locks.

## 2027-01-09, second review, at 1c0a658

This one looked where the first didn't. One small bug, in reading a file. I found no wrong number, grade or drawing, and no panic. The `--out week/.` bug above is still there.

### Bugs

1. **Two files of questions that each have a byte-order mark are refused once they're joined.**
   - Input: `printf '\xef\xbb\xbf# Chapter 3\r\n2, 4, 8 = 16\r\n' > ch3.txt` and `printf '\xef\xbb\xbf# Chapter 4\r\n1, 4, 9 = 16\r\n' > ch4.txt`, as Notepad can save them. Then `cat ch3.txt ch4.txt > all.txt`, and `--check all.txt` or `--own all.txt`.
   - Right answer: both questions are read, as each is from its own file. NOTES.md says that a byte-order mark is skipped, and doesn't keep that to the first line. If only the first line was meant, it's the note that's wrong.
   - What it did: it exited with 2, saying `line 3: expected some terms and then one answer`. The mark is invisible, so the tutor sees only `# Chapter 4` there. A good question after the mark is refused too. Nothing is lost.

### For the owner to decide

The worst is first.

1. **Over half of the "Ruled out" lines still name a rule that few pupils would try.** Under 11, 33, 99, 297, 891, 2673, the key of `--seed 33` has "Two strands take turns. In the first, multiply by 9. In the second, add 264." One move got a further term right, which is all that the ticket asked, but "add 264" never did. In 2,000 usual sheets, 4,500 of the 8,185 lines were like that, including the one under every puzzle that just multiplies. Every sheet had one. Should each of a rival's two moves have to get a term right?
2. **If `--check` or `--own` is given twice, the first file is dropped with no message.** With `2, 4, 8 = 16` in a.txt and a fair question in b.txt, `--check a.txt --check b.txt` exits with 0, which means that all are fair. `--own a.txt --own b.txt` leaves a.txt's questions off the sheet. It's usual for the last option to win, but should these exit with 2?
3. **On a disk with no locks, two saves at once usually spoil each other.** NOTES.md names this gap. I made the lock fail, and started two runs together 400 times. The folder was left without a whole booklet 279 times, and one of those had pages of two booklets. At least one run then exited with 3, but in 26 cases the other exited with 0. With locks, all 400 were whole. `stet doc io.lock` says that on NFS and SMB a folder's lock may not keep out another machine, so two tutors on a shared drive could meet this too. I couldn't try that.
4. **A made puzzle can fit "add the sum of its digits", and mark that answer wrong.** Puzzle 2 of `--seed 1155` is 12, 15, 21, 24, 30, 33, 39. The key has 42 (add 3, then add 6), and adding the digits gives 51. It was on 10 of 20,000 usual sheets. Like the primes above, that rule is outside the catalog.

### What I tried

- **Failing disks.** I made each file call of a save fail in turn, and killed or interrupted the run at each, 1,484 runs in all. None mixed booklets or touched another file, and running again mended every one. I also imitated a page that can't be written, a full disk, and disks without locks, hard links or permissions. All did as NOTES.md says.
- **Older versions.** I built the program as it was before `--two` and before `--own`, and compared 3,000 sets of options. The text matched the first byte for byte, as did the pages of the 600 that I saved. It matched the second apart from "Ruled out". The release build matched the plain one.
- **Its own puzzles as a file.** Booklets of 12 to 4,800 puzzles came back through `--own` with the same sheet, key and bonus. The bonus got short only with the file of 4,800, and ran to a second page only once a file had 28 or more questions taken from it.
- **The words.** A separate reader followed the key's sentences and "Ruled out" lines of 20,000 sheets and 39,000 more puzzles. All were right, and on each sheet the kinds took turns. Of seven rules from outside the catalog, only the digit sum gave a second answer.
- **Pages.** For 100,000 seeds the bonus had four patterns on one page. I looked at the arcs on six pages. A sheet, a key and a bonus page each print from Chromium on one A4 page, though they take two of US Letter.
- **Options, files and folders:** repeated and misspelled options, negative seeds, odd spaces and digits, paths through links, pipes and folders with a page's name, few open files, and closed outputs.
- **Size:** 115,090 questions were checked in under a second, and saved in 8 seconds with 2 GB of memory. Every repair's message reached a slow reader.
