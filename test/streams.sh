#!/bin/sh
# Runs the built program, $PROGRAM, with its standard streams redirected to files, which a simulated
# machine can't do. It runs in an empty folder.
set -eu

riffle() { timeout 30 "$PROGRAM" "$@"; }

mkdir start
printf '1 4 2 5 3\n5 4 3 2 1\n' > start/decks
riffle pack start/decks -o start/packed 2> err

# Runs a shell line on fresh copies of the files in start/, and expects this exit code.
run() {
  cp start/* .
  code=0
  (eval "$1") 2> err || code=$?
  [ $code = "$2" ] || { echo "$1: expected exit code $2, but got $code: $(cat err)"; exit 1; }
}

# The line has to be refused with this message, and to leave every file as it was.
expect_refusal() {
  run "$1" 2
  [ "$(cat err)" = "$2" ] || { echo "$1: expected '$2', but got: $(cat err)"; exit 1; }
  for file in $(ls start); do
    cmp "start/$file" "$file" || { echo "$1: changed $file"; exit 1; }
  done
}

not_empty="riffle: the output is a file that isn't empty: to add decks to one, use --append -o FILE"

expect_refusal 'riffle pack decks -o - >> packed' "$not_empty"
