#!/bin/sh
# Runs the built program, $PROGRAM, in an empty folder.
set -eu

"$PROGRAM" --seed 1 > out
test "$(grep -c ', __$' out)" = 12

# Asking for more puzzles than there are uses up every family, and then fails with no output.
for grade in easy medium hard; do
  code=0
  "$PROGRAM" --seed 1 --grade $grade --count 9223372036854775807 > out 2> err || code=$?
  test $code = 1
  test ! -s out
  grep -q "different $grade puzzles, but found only" err
done

# A large booklet is saved whole, and a small one then replaces all of it.
"$PROGRAM" --seed 1 --count 4800 --out pages > saved
test "$(grep -c '^puzzles-' saved)" = 400
test "$(ls pages | sort)" = "$(sort saved)"
test "$(cat pages/key-*.svg | grep -cE '>(easy|medium|hard)<')" = 4800
"$PROGRAM" --seed 1 --count 4800 > out
test "$(cat pages/key-*.svg | grep -c 'Ruled out')" = "$(grep -c 'Ruled out' out)"
"$PROGRAM" --seed 2 --count 1 --out pages > saved
test "$(ls pages | tr '\n' ' ')" = "bonus-1.svg key-1.svg puzzles-1.svg "
