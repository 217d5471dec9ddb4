# Notes

## Open questions about the spec
- Should a refusal have its message when standard error is the very file that it protects, as in
  `report dealer.rif >> dealer.rif 2>&1`? The message would spoil the file, so it's left out, and
  only the exit code of 2 shows the refusal (rule 5).

## Rules that must always hold
1. Every deck comes back in exactly the order that I packed it in, chained or not.
2. A deck with a missing or repeated card is refused, and a whole deck is accepted.
3. A packed file that's cut short or damaged is refused, and never gives me wrong decks or a crash.
   Damage never makes a chained file pass for a plain one, or a plain one for a chained one.
4. A deck that's been riffled k times from its starting order costs at most about k bits a card.
   With `--chain`, that's k riffles on from the deck before, however mixed that one was.
5. A run that fails leaves my files as they were, apart from what it has printed, unless the disk
   fails as it saves or the run is killed. Then its `-o` file may be the whole new one. A failed
   append has left my file as it was, or tells me that it may not have. A killed one can't tell me.
6. The work grows in step with the number of cards, and ten million take seconds.
7. A text with no decks is refused, and a text of one or more whole decks of an allowed size is
   accepted.
8. Every file that packed before still unpacks to exactly its decks.
9. An honest file is never refused for being large. Unpacking, `--cards` and `--riffles` have no
   limit beyond what the format and the machine can hold.
10. `report` never credits a deck with more riffles than it was given from its starting order.
11. `pack --chain` accepts and refuses the same texts as `pack`, in the same words, and its file is
    the size of `pack`'s for the renumbered decks.
12. A version from before `--chain` refuses a chained file, and prints no decks.
13. After an append, `unpack` gives the old decks and then the new ones, each in its exact order.
14. A file that's built up over several nights is the same as one that's packed all at once.
15. `report` never replaces a packed file.
16. No command that succeeds has printed onto its own input file, or packed bytes onto a file that
    isn't empty.

## Other rules
- A file's decks have one size, which is the first deck's unless `--cards` gives it, and `--mixed`
  allows any sizes. `--cards` isn't required and has no default.
- A card is written in digits alone. Leading zeros are accepted, and signs and commas aren't.
- `pack` stops at the first bad line. If that deck has both a repeated card and a missing one, it
  names the repeated one, unless that number is higher than the deck's size.
- A wrong command line is reported first. Then come an output that's the input, an input that can't
  be opened, and the refusals of rules 15 and 16, and only then a bad line, a lack of decks or a
  damaged input. `pack` reports an output that can't be written after those.
- An `-o` that's a link to the file behind standard output or error counts as printing.
- `report` refuses an `-o` file that it can't read, since that may be a packed one. It also refuses
  `-o /dev/stdout` when that leads to a packed file.
- `--append` refuses a text with no decks too, however many the file has.
- `--append` checks the old file after opening the text, and before reading any of it: first for
  damage, then that it's chained if `--chain` is given, and then each deck's size.
- `--append` refuses a pipe or a device as its output, with exit code 2, as it does `-o -`.
- A file doesn't remember `--cards` or `--mixed`, so one of mixed sizes needs `--mixed` each night.
- If another run changes the file during an append, the append adds nothing and exits with 2, so
  neither run's decks are silently lost, and a chain never goes on from the wrong deck.
- An append that fails to save reads the file again. If it finds the old one, it gives only the
  reason. If it finds any other, or can't read it, it also says that the decks may have been added.
- No signal is caught. Ctrl-C leaves the old output whole, and may leave a hidden temporary file.
- The format stays one coded stream, with no independent blocks for speed, since the file's size is
  the program's result.
- `deal` and `simulate` use the seed 1 unless they're given another, so their runs repeat.
- The checksum catches accidents, not forgery. A file that's forged with a right checksum may print
  some whole decks before it's refused, or ask for a deck that's too large for memory.
- `report` refuses the files that `unpack` does, and then prints nothing, even for a forged one. It
  gives the sequences that the file states, which only a forged file can overstate.
- `unpack` and `report` report an output that can't be opened before a damaged file.
- A file that's packed with `--chain` is marked as chained, even if it has only one deck.
- A byte-order mark at the start of a text is ignored. White space is spaces, tabs, form feeds and
  line ends, so any other blank character, such as a no-break space, makes a bad line.
