# Reviews

## 2027-01-07, of 5ab73fa

### Bug: `report` can replace the packed file that it's reading, and every deck is lost

    $ riffle deal --riffles 3 --decks 1000 | riffle pack -o dealer.rif
    1,000 decks in 20,480 bytes, 3.15 bits a card
    $ riffle report -o dealer.rif < dealer.rif
    $ riffle unpack dealer.rif
    riffle: the input isn't a packed file, or its start is damaged

**The right answer** is a refusal with exit code 2, and dealer.rif as it was, which is what
`report dealer.rif -o dealer.rif` gives. NOTES.md lets an output replace the file behind standard
input "since no deck is lost". That's true of `pack` and `unpack`, and was decided before there was
a `report`. A report holds only counts, so the decks can't be had back from it.

**The program** printed nothing, exited with 0, and left the report in place of the 1,000 decks.

### For the owner to decide
README.md or NOTES.md names each of these gaps. I tried them, and they could hurt a user.

1. **Should `pack` without `--append` still replace a packed file?** Leaving the option off on one
   night turned a file of 1,000 decks into a file of 1, with exit code 0. Only the summary shows it.
2. **Should a failed append say when its decks did go in?** With the disk's last sync made to fail,
   `pack --append` printed `the system reported an error` and exited with 2, though the file had the
   new decks. When the sync before it fails, the words and the code are the same, and the file is
   the old one. Rule 5 says that a run that fails leaves the files as they were, so someone who
   trusts it and tries again adds the night twice. A kill can also leave the new decks in.
3. **Is a short first deck still acceptable, now that files grow?** If the first night's only deck
   has lost card 52, it's packed as a deck of 51. Every later night's whole decks are then refused,
   with or without `--cards 52`, until the file is packed afresh or `--mixed` is given. With
   `--mixed`, a line that's cut from `1 2 3 5 4` to `1 2 3` is packed as a deck.
4. **Half a night can be appended as if it were all of it.** If the command before `pack --append`
   in a pipe fails after some whole decks, they're added, with exit code 0. Running the pipe again
   adds them a second time, where plain `pack` would have put the file right.

### What I tried, and found right
- About 7,700 random sets of decks against a model of my own: plain and chained, of 1 to 200,000
  cards, mixed sizes, odd spacing, leading zeros, and lines of over a megabyte among short ones.
  Each was packed, unpacked, reported, built up by appends, given a bad line, and cut or damaged.
- 25,000 of `simulate`'s cells against `deal` piped to `pack`, and the riffled ones against the
  limit on size and `report`'s riffles.
- 4,000 forged files with right checksums. None crashed, or printed a deck that wasn't whole.
- Ten million cards in 14 shapes, plain and chained, from decks of 1 card to one reversed deck. Each
  `pack`, `unpack`, `report` and append took under a second. A file of 29 bytes with one deck of 200
  million cards took 3.1 GB to append to, which is within what README.md warns of.
- Links, folders, devices, a full output, and piping the program into itself. An append to a file
  with a second hard link leaves that other name with the old decks.
- Sixteen appends at once, appends racing a plain `pack`, a file that's removed or replaced during
  an append, and 150 kills. The file was always whole, and as if the runs had taken turns.
