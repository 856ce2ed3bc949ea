#!/bin/sh
# Tests the output and exit codes of the built program, $PROGRAM. It runs in an empty folder.
set -eu

here=$(dirname "$0")
kestrel=$here/../examples/kestrel
wren=$here/../examples/wren

# Runs a command, saves what it prints in the files out and err, and checks its exit code.
expect_exit() {
  expected_code=$1
  shift
  code=0
  "$@" > out 2> err || code=$?
  if [ "$code" != "$expected_code" ]; then
    echo "$*: expected exit code $expected_code, but got $code: $(cat err)"
    exit 1
  fi
}

expect_text() {
  grep -qF -- "$2" "$1" || { echo "expected '$2' in $1, but got: $(cat "$1")"; exit 1; }
}

# The example bank is the one that its text describes.
python3 "$here/make_bank.py" "$kestrel.layout" "$kestrel.presets" | cmp - "$kestrel.syx"

expect_exit 0 "$PROGRAM" migrate "$kestrel.syx" --from "$kestrel.layout" --to "$wren.layout" -o wren.syx
diff "$here/kestrel-to-wren.report" out
python3 "$here/make_bank.py" "$wren.layout" "$here/wren.presets" | cmp - wren.syx

expect_exit 0 "$PROGRAM" show wren.syx --layout "$wren.layout"
expect_text out 'mod2.depth -63'

# The newer model has all that these presets use, so they go there and back without loss.
expect_exit 0 "$PROGRAM" migrate wren.syx --from "$wren.layout" --to "$kestrel.layout" -o up.syx
expect_text out '4 unchanged, 0 changed'
expect_exit 0 "$PROGRAM" migrate up.syx --from "$kestrel.layout" --to "$wren.layout" -o down.syx
cmp wren.syx down.syx

head -c 200 wren.syx > cut.syx
expect_exit 1 "$PROGRAM" migrate cut.syx --from "$wren.layout" --to "$kestrel.layout" -o never.syx
expect_text err "dump 4, at byte 156: it's cut short"
test ! -e never.syx

# A bank can come from a pipe, and the new one can be thrown away.
python3 "$here/make_bank.py" "$kestrel.layout" "$kestrel.presets" 20000 > long.syx
expect_exit 0 "$PROGRAM" migrate long.syx --from "$kestrel.layout" --to "$wren.layout" -o /dev/null
cat long.syx | "$PROGRAM" migrate /dev/stdin --from "$kestrel.layout" --to "$wren.layout" | cmp - out

# A save keeps the file's mode, and goes through a link.
chmod 640 up.syx
ln -s up.syx to-up.syx
for name in up.syx to-up.syx; do
  : > up.syx
  expect_exit 0 "$PROGRAM" migrate wren.syx --from "$wren.layout" --to "$wren.layout" -o $name
  cmp wren.syx up.syx
  test "$(stat -c %a up.syx)" = 640
done

ln -s wren.syx link.syx
expect_exit 2 "$PROGRAM" migrate wren.syx --from "$wren.layout" --to "$kestrel.layout" -o link.syx
expect_text err 'would overwrite wren.syx'

expect_exit 2 "$PROGRAM" show missing --layout missing
expect_text err 'no such file or folder'

expect_exit 0 "$PROGRAM" --help
expect_text out usage
