#!/bin/sh
# Runs the built program, $PROGRAM, in an empty folder.
set -eu

"$PROGRAM" --seed 1 > out
test "$(grep -c ', __$' out)" = 12

# Asking for more puzzles than there are uses up every family, and then fails with no output.
for grade in easy medium hard; do
  code=0
  "$PROGRAM" --seed 1 --grade $grade --count 9223372036854775807 > out 2> err || code=$?
  test $code = 1
  test ! -s out
  grep -q "different $grade puzzles, but found only" err
done

# A large booklet is saved whole, and a small one then replaces all of it.
"$PROGRAM" --seed 1 --count 4800 --out pages > saved
test "$(grep -c '^puzzles-' saved)" = 400
test "$(ls pages | sort)" = "$(sort saved)"
test "$(cat pages/key-*.svg | grep -cE '>(easy|medium|hard)<')" = 4800
"$PROGRAM" --seed 1 --count 4800 > out
test "$(cat pages/key-*.svg | grep -c 'Ruled out')" = "$(grep -c 'Ruled out' out)"
"$PROGRAM" --seed 2 --count 1 --out pages > saved
test "$(ls pages | tr '\n' ' ')" = "bonus-1.svg key-1.svg puzzles-1.svg "

# A long file of the tutor's questions is checked, repaired and saved whole.
awk 'BEGIN { for (step = 5; step < 1505; step++) for (a = 1; a <= 4; a++)
  print a "," a + step "," a + 2 * step "=" a + 3 * step }' > mine.txt
code=0
"$PROGRAM" --check mine.txt > out || code=$?
test $code = 1
test "$(grep -c '^  Ask instead: .* (easy)$' out)" = 6000
"$PROGRAM" --seed 1 --count 600 --own mine.txt --out pages > saved 2> err
test "$(grep -c '^puzzles-' saved)" = 550
test "$(grep -c "line [0-9]* isn't fair" err)" = 6000

# Every puzzle that the program makes passes its own check.
"$PROGRAM" --seed 1 --count 4800 > out
sed -n 's/^ *[0-9]*\. [a-z]* *\(.*\), __$/\1/p' out > terms
sed -n 's/^ *[0-9]*\. \([0-9][0-9]*\) .*/\1/p' out > answers
paste -d = terms answers > made.txt
"$PROGRAM" --check made.txt > out
test "$(grep -c ' is fair ' out)" = 4800

# With --two, the same puzzles have as many blanks as answers, printed and saved.
"$PROGRAM" --seed 1 --count 4800 --two > out
sed -n 's/^ *[0-9]*\. [a-z]* *\([0-9, ]*\)\(, __\)\{1,2\}$/\1/p' out | cmp - terms
pairs=$(grep -c ', __, __$' out)
test "$(grep -cE '^ *[0-9]+\. [0-9]+, [0-9]+  ' out)" = "$pairs"
"$PROGRAM" --seed 1 --count 4800 --two --out pages > saved
test "$(grep -c '^puzzles-' saved)" = 400
test "$(cat pages/puzzles-*.svg | grep -c "stroke-dasharray='4 3'")" = $((4800 + pairs))
test "$(cat pages/key-*.svg | grep -c "fill='#fff1b8'")" = $((4800 + pairs))

# Each second blank is a fair question too, for a pupil who has filled in the first.
sed -n 's/^ *[0-9]*\. \([0-9][0-9]*\(, [0-9]*\)*\)  .*/\1/p' out > answers
paste -d = terms answers | sed -n 's/=\([0-9]*\), /, \1 = /p' > made.txt
"$PROGRAM" --check made.txt > out
test "$(grep -c ' is fair ' out)" = "$pairs"

# A real shell reads a footer back, whichever character the file's name has, first or further on.
mkdir names
awk 'BEGIN { for (code = 32; code < 127; code++) if (code != 47)
  printf "%cx\nx%c%cy\n", code, code, code }' > names.txt
while IFS= read -r name; do
  echo '3, 7, 11, 15, 19 = 23' > "names/$name"
  "$PROGRAM" --count 1 --own "names/$name" > out
  (cd names && eval "\"\$PROGRAM\" $(sed -n 's/^Made with //p' ../out)") | cmp - out
done < names.txt

# A path that ends in /. names the same folder, whether it's absolute, a link or the current one.
"$PROGRAM" --seed 1 --out plain > saved
mkdir linked here
ln -s linked link
"$PROGRAM" --seed 1 --out "$PWD/new/week/." | cmp - saved
"$PROGRAM" --seed 1 --out link/. | cmp - saved
(cd here && "$PROGRAM" --seed 1 --out ./.) | cmp - saved
for folder in new/week linked here; do diff -r plain $folder; done
