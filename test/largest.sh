#!/bin/sh
# Runs the bank with the most presets, and a bank of the largest presets, through the built program.
set -eu

here=$(dirname "$0")
kestrel=$here/../examples/kestrel
wren=$here/../examples/wren
most=2097151

python3 "$here/make_bank.py" "$kestrel.layout" "$kestrel.presets" $most > many.syx
"$PROGRAM" migrate many.syx --from "$kestrel.layout" --to "$wren.layout" -o new.syx | tail -n 1 > totals
echo '2,097,151 presets from Kestrel to Wren: 1,048,576 unchanged, 1,048,575 changed' | diff - totals
python3 "$here/make_bank.py" "$wren.layout" "$here/wren.presets" $most | cmp - new.syx
test "$("$PROGRAM" show new.syx --layout "$wren.layout" | wc -l)" -eq $((most * 21))

"$PROGRAM" migrate many.syx --from "$kestrel.layout" --to "$kestrel.layout" -q -o new.syx
cmp many.syx new.syx

# Every bit is a parameter, and the second model has them in the opposite order.
for id in 1 2; do
  awk -v id=$id 'BEGIN {
    print "model Vast" id " id " id " size 16383"
    for (i = 0; i < 131064; i++) {
      bit = id == 1 ? i : 131063 - i
      print "number p" i " " int(bit / 8) "." bit % 8 ":1 0..1 default " (i % 3 == 0)
    }
  }' > vast$id.layout
  printf ': p0=0\n: p131063=1\n: p70000=1\n' > vast.presets
  python3 "$here/make_bank.py" vast$id.layout vast.presets 1000 > vast$id.syx
done

"$PROGRAM" migrate vast1.syx --from vast1.layout --to vast2.layout -q -o new.syx > totals
echo '1,000 presets from Vast1 to Vast2: 1,000 unchanged, 0 changed' | diff - totals
cmp vast2.syx new.syx

# Each preset has over 100,000 lines, so a core is given less than a batch at a time.
python3 "$here/make_bank.py" vast1.layout vast.presets 21 > few.syx
echo 'model Bare id 3 size 1' > bare.layout
"$PROGRAM" show few.syx --layout vast1.layout > shown
test "$(wc -l < shown)" -eq $((21 * 131065))
"$PROGRAM" migrate few.syx --from vast1.layout --to bare.layout > report
sed '$d; s/: changed$//; s/^  dropped    //' report | cmp - shown
