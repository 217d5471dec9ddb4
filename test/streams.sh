#!/bin/sh
# Runs the built program, $PROGRAM, with its standard streams redirected to files, which a simulated
# machine can't do. It runs in an empty folder.
set -eu
. "$(dirname "$0")/helpers.sh"

mkdir start
printf '1 4 2 5 3\n5 4 3 2 1\n' > start/decks
riffle pack start/decks -o start/packed 2> err
printf x > start/byte
: > start/empty
ln -s /dev/stdout to_stdout

# Runs a shell line on fresh copies of the files in start/, and expects this exit code.
run() {
  cp start/* .
  expect_exit "$2" eval "$1"
}

# The line has to be refused with this message, and to leave every file as it was.
expect_refusal() {
  run "$1" 2
  [ "$(cat err)" = "$2" ] || { echo "$1: expected '$2', but got: $(cat err)"; exit 1; }
  for name in $(ls start); do
    cmp "start/$name" "$name" || { echo "$1: changed $name"; exit 1; }
  done
}

# The line has to succeed, and to leave in the file $2 what's in the file $3.
expect_result() {
  run "$1" 0
  cmp "$2" "$3" || { echo "$1: left the wrong bytes in $2"; exit 1; }
}

not_empty="riffle: the output is a file that isn't empty: to add decks to one, use --append -o FILE"

# However it's asked to print, pack does so only onto a file that's empty. If the stream leads to
# the same file as a link does, then what's written to that link is printed too.
for output in - /dev/stdout /dev/fd/1 /proc/self/fd/1 to_stdout link; do
  for onto in '>>' '1<>'; do
    for file in packed byte; do
      ln -sf $file link
      for pack in 'riffle pack decks' 'riffle pack --chain < decks' 'echo 1 1 | riffle pack' \
        'riffle pack empty'; do
        expect_refusal "$pack -o $output $onto $file" "$not_empty"
        expect_refusal "$pack -o $output $onto $file 2>&1" ''
      done
    done

    ln -sf empty link
    expect_result "riffle pack decks -o $output $onto empty" empty start/packed
  done

  ln -sf byte link
  expect_result "riffle pack decks -o $output > byte" byte start/packed
done

expect_refusal 'riffle pack decks -o /dev/stderr 2>> packed' ''
expect_refusal 'riffle pack x -o - >> packed' 'riffle: "x": no such file or folder'

# The file may fill while pack reads its text. That's more than a pipe holds, so pack has begun.
run '{ yes 1 | head -n 1000000; cat packed >> empty; } | riffle pack -o - >> empty' 2
cmp empty packed

# A run that doesn't print isn't refused.
ln -sf byte link
expect_result 'riffle pack decks -o byte >> byte' byte start/packed
expect_result 'riffle pack decks -o link >> packed' byte start/packed
expect_result 'riffle pack --append decks -o new >> packed' new start/packed

is_input='riffle: the output would replace the input'

# Expects the command $1 to be refused whenever it reads the file $2 and prints there too, by any of
# the outputs that follow.
expect_input_kept() {
  command=$1 file=$2
  shift 2
  ln -sf $file link
  ln -f $file hard_link
  for input in $file link hard_link "< $file" "- <> $file" "/dev/stdin < $file"; do
    for output in "$@" '-o -' '-o /dev/stdout' '-o link'; do
      expect_refusal "riffle $command $input $output >> $file" "$is_input"
      expect_refusal "riffle $command $input $output 1<> $file" "$is_input"
      expect_refusal "riffle $command $input $output >> $file 2>&1" ''
    done

    expect_refusal "riffle $command $input -o /dev/stderr 2>> $file" ''
  done
}

for command in unpack report; do
  for file in packed byte; do expect_input_kept $command $file ''; done
done

for file in decks empty; do expect_input_kept pack $file; done

# Standard input counts even if part of it has been read, and pack's summary counts as printing.
expect_refusal '{ read -r line; riffle pack -o -; } < decks >> decks' "$is_input"
for pack in 'pack decks' 'pack < decks' 'pack --append decks' 'pack --append < decks'; do
  expect_refusal "riffle $pack -o packed 2>> decks" ''
done

# Any other file can be printed onto, and a device can be both the input and the output.
cat start/decks start/decks > twice
expect_result 'riffle unpack packed >> decks' decks twice
expect_result 'riffle unpack < packed >> decks' decks twice
expect_result 'riffle unpack packed < decks >> decks' decks twice
expect_result 'riffle unpack -o packed < packed >> packed' packed start/decks
expect_result 'riffle unpack packed -o byte >> packed 2>&1' packed start/packed
run 'riffle unpack < /dev/null > /dev/null' 1

is_packed='riffle: the report would replace a packed file'

expect_refusal 'riffle report -o packed < packed' "$is_packed"
expect_refusal 'cat packed | riffle report -o packed' "$is_packed"
expect_refusal 'riffle report start/packed -o /dev/stdout 1<> packed' "$is_packed"
expect_refusal 'riffle report -o packed < packed >> packed 2>&1' ''
