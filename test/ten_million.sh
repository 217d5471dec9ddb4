#!/bin/sh
# Runs ten million cards through each command of the built program, $PROGRAM. Most take under a
# second, so the time limit leaves room for a slow machine, but not for work that grows too fast.
set -eu

riffle() { timeout 30 "$PROGRAM" "$@"; }

# Packs and unpacks the file `decks`, and checks that it packed into at most $1 bytes.
round_trip() {
  riffle pack decks -o packed
  riffle unpack packed -o restored
  cmp decks restored
  size=$(wc -c < packed)
  [ "$size" -le "$1" ] || { echo "expected at most $1 bytes, but got $size"; exit 1; }
}

# Three riffles: 3 bits a card.
riffle deal --riffles 3 --cards 10000000 > decks
round_trip 3750040

# About five million sequences: 22.25 bits a card.
riffle deal --random --cards 10000000 > decks
round_trip 27830000

# The worst order, in which each card is a sequence of its own: 23.25 bits a card.
seq 10000000 -1 1 | paste -s -d ' ' - > decks
round_trip 29067000

# Ordinary decks: under 5 bits a card.
riffle deal --random --decks 200000 > decks
round_trip 6500000

riffle simulate --cards 10000000 --riffles 2 > table
grep -q '^ *2  *2,500,0[0-9][0-9] (2.00) .*(22.25)$' table
