#!/bin/sh
# Tests the output and exit codes of the built program, $PROGRAM. It runs in an empty folder.
set -eu
. "$(dirname "$0")/helpers.sh"

expect_text() {
  grep -qF -- "$2" "$1" || { echo "expected '$2' in $1, but got: $(cat "$1")"; exit 1; }
}

printf '1 4 2 5 3\n5 4 3 2 1\n' > decks
expect_exit 0 "$PROGRAM" pack decks -o packed
expect_exit 0 "$PROGRAM" unpack packed
cmp decks out

"$PROGRAM" pack -o - < decks | "$PROGRAM" unpack | cmp - decks

head -c 18 packed > cut
expect_exit 1 "$PROGRAM" unpack cut
expect_text err 'cut short'

echo '1 2 2' > repeated
expect_exit 1 "$PROGRAM" pack repeated -o never
expect_text err 'card 2 is repeated'
test ! -e never

# A command that fails before pack in a pipe leaves it no decks.
cp packed kept
"$PROGRAM" deal --dealer lazzy --riffles 3 2> deal_err | expect_exit 1 "$PROGRAM" pack -o kept
expect_text err 'riffle: the text has no decks'
cmp packed kept

ln -s decks link
expect_exit 2 "$PROGRAM" pack decks -o link
expect_text err 'would replace the input'

# The file behind standard input may be the output.
cp decks both
expect_exit 0 "$PROGRAM" pack -o both < both
cmp packed both

# An output that isn't a regular file is written through, and not replaced.
echo old > target
ln -s target to_target
expect_exit 0 "$PROGRAM" unpack packed -o to_target
test -L to_target
cmp decks target

mkfifo pipe
timeout 30 cat pipe > piped &
expect_exit 0 "$PROGRAM" unpack packed -o pipe
wait
cmp decks piped

# An append follows a link too, but has nothing to add to in a pipe or a device.
cp packed target
expect_exit 0 "$PROGRAM" pack --append decks -o to_target
test -L to_target
cat decks decks | "$PROGRAM" pack -o - | cmp - target

for output in pipe /dev/null; do
  expect_exit 2 timeout 30 "$PROGRAM" pack --append decks -o $output
  expect_text err "a device that can't be used here"
done

expect_exit 0 "$PROGRAM" simulate
expect_text out '1,000 decks of 52 cards'

expect_exit 0 "$PROGRAM" --help
expect_text out usage
