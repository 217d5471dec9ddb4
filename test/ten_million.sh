#!/bin/sh
# Runs ten million cards through each command of the built program, $PROGRAM. Most take under a
# second, so the time limit leaves room for a slow machine, but not for work that grows too fast.
set -eu
. "$(dirname "$0")/helpers.sh"

# Checks that the file $1 has the cksum $2, which is what the program wrote before it was tuned.
expect_sum() {
  sum=$(cksum < "$1" | cut -d ' ' -f 1)
  [ "$sum" = "$2" ] || { echo "expected $1 to have the cksum $2, but got $sum"; exit 1; }
}

# Packs and unpacks the file `decks`, and checks that it packed into at most $1 bytes.
round_trip() {
  riffle pack decks -o packed
  riffle unpack packed -o restored
  cmp decks restored
  size=$(wc -c < packed)
  [ "$size" -le "$1" ] || { echo "expected at most $1 bytes, but got $size"; exit 1; }
}

# Three riffles: 3 bits a card.
riffle deal --riffles 3 --cards 10000000 > decks
round_trip 3750040
expect_sum packed 631673371

# About five million sequences: 22.25 bits a card.
riffle deal --random --cards 10000000 > decks
round_trip 27830000
expect_sum packed 3403752058

# The worst order, in which each card is a sequence of its own: 23.25 bits a card.
seq 10000000 -1 1 | paste -s -d ' ' - > decks
round_trip 29067000
expect_sum packed 3758889735

# Ordinary decks: under 5 bits a card.
riffle deal --random --decks 200000 > decks
round_trip 6500000
expect_sum packed 4143243463

# Deals with these options, chained and not. The chain has to come back, and to have the same packed
# size and report as the other decks.
chained_trip() {
  riffle deal "$@" | riffle pack -o packed 2> summary
  riffle deal --chain "$@" > decks
  riffle pack --chain decks -o chained 2> chained_summary
  cmp summary chained_summary
  riffle unpack chained | cmp - decks
  riffle report chained -o report
  riffle report packed | cmp - report
}

chained_trip --riffles 2 --decks 200000
[ "$(grep -c '^[0-9]* 52 [1-4] [0-2]$' report)" = 200000 ]

chained_trip --riffles 3 --cards 5000000 --decks 2
printf 'deck cards sequences riffles\n1 5000000 8 3\n2 5000000 8 3\n' | cmp - report

chained_trip --random --cards 5000000 --decks 2

# Packs the first $1 lines of `decks`, with these options, and appends the rest. That has to give
# the same file and summary as packing them all at once.
two_nights() {
  old_count=$1
  shift
  riffle pack "$@" decks -o at_once 2> summary
  head -n "$old_count" decks | riffle pack "$@" -o nightly
  tail -n "+$((old_count + 1))" decks | riffle pack --append "$@" -o nightly 2> nightly_summary
  cmp at_once nightly
  cmp summary nightly_summary
}

for deal in '--riffles 2 --decks 200000' '--random --cards 10000000'; do
  riffle deal --chain $deal > decks
  old_count=$(wc -l < decks)
  riffle deal --chain --seed 2 $deal >> decks
  two_nights "$old_count"
  two_nights "$old_count" --chain
done

riffle simulate --cards 10000000 --riffles 2 > table
grep -q '^ *2  *2,500,0[0-9][0-9] (2.00) .*(22.25)$' table

riffle simulate --decks 200000 > table
expect_sum table 3457194457

# Lines that are long enough to be read in parts, among short ones.
{
  for cards in 52 300000 40000 300000 416; do riffle deal --riffles 2 --cards $cards --decks 2; done
} > decks
riffle pack --mixed decks -o packed
riffle unpack packed | cmp - decks
riffle pack --chain --mixed decks -o chained
riffle unpack chained | cmp - decks

# A mistake at the far end of such a line.
sed '4s/ [0-9]*$/ 1/' decks > repeated
for chain in '' --chain; do
  expect_exit 1 riffle pack --mixed $chain repeated -o never
  test ! -e never
  grep -qx 'riffle: line 4: card 1 is repeated' err
done

# As much text as ten million cards take, in blank lines or in one, is still no decks.
for blank in '\n' ' '; do
  head -c 80000000 /dev/zero | tr '\0' "$blank" | expect_exit 1 riffle pack -o never
  test ! -e never
  grep -qx 'riffle: the text has no decks' err
done
