# Notes

## Open questions about the spec
- **How can a deck be known to lack its highest card?** The cards 1 to 51 are either a whole deck or
  52 with one lost. So `pack` asks that all the decks of a file have one size, which is the first
  deck's unless `--cards` gives it. `--mixed` allows any sizes. Without `--cards`, a file in which
  every deck lacks its highest card is taken for a file of smaller decks. That includes a
  file of just one deck. Should `--cards` be required, or default to 52?
- **Should there be a limit on a deck's size when unpacking?** A tiny file, honest or forged, can
  stand for a huge deck: a forged one of 44 bytes takes 2 GB of memory and prints 2.6 GB. Only the
  machine limits that, as it does `--cards` and `--riffles`. A limit would refuse some honest files.
- **Should an output be refused if it's the file behind standard input?** `pack -o decks < decks`
  replaces the text with its packed file, from which the decks can still be unpacked.
- **Should Ctrl-C remove a half-written output?** The old output stays whole, but a hidden
  `.NAME.*.saving~` is left beside it until that output is next written. Removing it means catching
  signals, so the command would stop less promptly.

## Rules that must always hold
1. Every deck comes back in exactly the order that I packed it in.
2. A deck with a missing or repeated card is refused, and a whole deck is accepted.
3. A packed file that's cut short or damaged is refused, and never gives me wrong decks or a crash.
4. A deck that's been riffled k times costs at most about k bits a card.
5. A run that fails leaves my files as they were.
6. The work grows in step with the number of cards, and ten million take seconds.
7. A text with no decks is refused, and a text of one or more whole decks of an allowed size is
   accepted.
8. Every file that packed before still unpacks to exactly its decks.

## Other rules
- A card is written in digits alone. Leading zeros are accepted, and signs and commas aren't.
- `pack` stops at the first bad line. If that deck has both a repeated card and a missing one, it
  names the repeated one, unless that number is higher than the deck's size.
- A wrong command line, an input that can't be read and an output that's the named input are
  reported before a bad line or a lack of decks. An output that can't be written is reported after.
- An output that's the same file as the named input is refused. Any other output is replaced.
- `deal` and `simulate` use the seed 1 unless they're given another, so their runs repeat.
- The checksum catches accidents, not forgery. A file that's forged with a right checksum may print
  some whole decks before it's refused, or ask for a deck that's too large for memory.
- A byte-order mark at the start of a text is ignored. White space is spaces, tabs, form feeds and
  line ends, so any other blank character, such as a no-break space, makes a bad line.
