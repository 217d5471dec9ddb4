# Notes

## Rules that must always hold
1. Every deck comes back in exactly the order that I packed it in, chained or not, and whichever
   earlier version packed it. After an append, the old decks come first and then the new ones.
2. A text is accepted if it's one or more whole decks of an allowed size. It's refused if it has no
   decks, or a deck with a missing or repeated card. `--chain` changes neither which texts are
   refused nor the words.
3. A packed file that's cut short or damaged is refused, and never gives me wrong decks or a crash.
4. A chained file never passes for a plain one, or a plain one for a chained one. Damage can't do
   that, and a version from before `--chain` refuses a chained file and prints no decks.
5. A deck that's been riffled k times from its starting order costs at most about k bits a card, and
   `report` never credits it with more than k riffles. With `--chain`, that's k riffles on from the
   deck before, however mixed that one was, and the file is the size of `pack`'s for the renumbered
   decks.
6. A file that's built up over several nights is the same as one that's packed all at once.
7. A run that fails leaves my files as they were, apart from what it has printed, unless the disk
   fails as it saves or the run is killed. Then its `-o` file may be the whole new one. A failed
   append has left my file as it was, or tells me that it may not have. A killed one can't tell me.
8. `report` never replaces a packed file, and no command that succeeds has printed onto its own
   input file, or packed bytes onto a file that isn't empty. A refusal to print, or to replace a
   packed file, has no message when that would spoil the file that it protects.
9. The work grows in step with the number of cards, and ten million take seconds.
10. An honest file is never refused for being large. Unpacking, `--cards` and `--riffles` have no
    limit beyond what the format and the machine can hold.

## Other rules
- A card is written in digits alone. Leading zeros are accepted, and signs and commas aren't.
- A byte-order mark at the start of a text is ignored. White space is spaces, tabs, form feeds and
  line ends, so any other blank character, such as a no-break space, makes a bad line.
- `pack` stops at the first bad line. If that deck has both a repeated card and a missing one, it
  names the repeated one, unless that number is higher than the deck's size.
- A wrong command line is reported first. Then come an output that's the input, an input that can't
  be opened, and the other refusals of an output, and only then a bad line, a lack of decks or a
  damaged input. `pack` reports an output that can't be written after all of those, but `unpack` and
  `report` report one that can't be opened before a damaged file.
- `--append` checks the old file after opening the text, and before reading any of it: first for
  damage, then that it's chained if `--chain` is given, and then each deck's size.
- An append that fails to save reads the file again. If it finds the old one, it gives only the
  reason. If it finds any other, or can't read it, it also says that the decks may have been added.
- A file that's packed with `--chain` is marked as chained, even if it has only one deck.
- `report` refuses the files that `unpack` does, and then prints nothing, even for a forged one.
