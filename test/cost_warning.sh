#!/bin/sh
# Checks that the built program, $PROGRAM, warns of an expected cost that covers millions of states,
# and then gives it.
set -eu

cat > album.txt <<END
pack price: 2.00
single price: 3.00
order limit: 50
duplicates in a pack: no
class common: 1-300
class foil: F1-60
class gold: G1-30
class legend: L1-10
slots 10: common
slots 1: foil 3, gold 1
slots 1: common 40, gold 9, legend 1
END

"$PROGRAM" album.txt > out 2> err
grep -qxF 'album: the expected cost may take a while, as it covers 6,261,101 states of the album' err
grep -qxF 'Advice: buy another pack.' out

# These costs agree with a simulation of thousands of albums, to within its sampling error.
grep -qxE ' *Follow the advice .* 318\.63' out
grep -qxE ' *Never order .* 2,929\.89' out
