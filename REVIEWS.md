# Reviews

## 2027-01-07, of 5ab73fa

### Bug: `report` can replace the packed file that it's reading, and every deck is lost

    $ riffle deal --riffles 3 --decks 1000 | riffle pack -o dealer.rif
    1,000 decks in 20,480 bytes, 3.15 bits a card
    $ riffle report -o dealer.rif < dealer.rif
    $ riffle unpack dealer.rif
    riffle: the input isn't a packed file, or its start is damaged

**The right answer** is a refusal with exit code 2, and dealer.rif as it was, which is what
`report dealer.rif -o dealer.rif` gives. NOTES.md lets an output replace the file behind standard
input "since no deck is lost". That's true of `pack` and `unpack`, and was decided before there was
a `report`. A report holds only counts, so the decks can't be had back from it.

**The program** printed nothing, exited with 0, and left the report in place of the 1,000 decks.

### For the owner to decide
README.md or NOTES.md names each of these gaps. I tried them, and they could hurt a user.

1. **Should `pack` without `--append` still replace a packed file?** Leaving the option off on one
   night turned a file of 1,000 decks into a file of 1, with exit code 0. Only the summary shows it.
2. **Should a failed append say when its decks did go in?** With the disk's last sync made to fail,
   `pack --append` printed `the system reported an error` and exited with 2, though the file had the
   new decks. When the sync before it fails, the words and the code are the same, and the file is
   the old one. Rule 5 says that a run that fails leaves the files as they were, so someone who
   trusts it and tries again adds the night twice. A kill can also leave the new decks in.
3. **Is a short first deck still acceptable, now that files grow?** If the first night's only deck
   has lost card 52, it's packed as a deck of 51. Every later night's whole decks are then refused,
   with or without `--cards 52`, until the file is packed afresh or `--mixed` is given. With
   `--mixed`, a line that's cut from `1 2 3 5 4` to `1 2 3` is packed as a deck.
4. **Half a night can be appended as if it were all of it.** If the command before `pack --append`
   in a pipe fails after some whole decks, they're added, with exit code 0. Running the pipe again
   adds them a second time, where plain `pack` would have put the file right.

### What I tried, and found right
- About 7,700 random sets of decks against a model of my own: plain and chained, of 1 to 200,000
  cards, mixed sizes, odd spacing, leading zeros, and lines of over a megabyte among short ones.
  Each was packed, unpacked, reported, built up by appends, given a bad line, and cut or damaged.
- 25,000 of `simulate`'s cells against `deal` piped to `pack`, and the riffled ones against the
  limit on size and `report`'s riffles.
- 4,000 forged files with right checksums. None crashed, or printed a deck that wasn't whole.
- Ten million cards in 14 shapes, plain and chained, from decks of 1 card to one reversed deck. Each
  `pack`, `unpack`, `report` and append took under a second. A file of 29 bytes with one deck of 200
  million cards took 3.1 GB to append to, which is within what README.md warns of.
- Links, folders, devices, a full output, and piping the program into itself. An append to a file
  with a second hard link leaves that other name with the old decks.
- Sixteen appends at once, appends racing a plain `pack`, a file that's removed or replaced during
  an append, and 150 kills. The file was always whole, and as if the runs had taken turns.

## 2027-01-07, a second review, of 1fb45fa
The code hasn't changed since the review above, and its bug is still there.

### Small bug: standard output can be the named input, and then the packed file is spoiled

    $ riffle deal --riffles 3 --decks 1000 | riffle pack -o dealer.rif
    1,000 decks in 20,480 bytes, 3.15 bits a card
    $ riffle report dealer.rif >> dealer.rif
    $ riffle unpack dealer.rif
    riffle: the packed file has extra bytes, or its header is damaged

**The right answer** is a refusal with exit code 2, and dealer.rif as it was. NOTES.md says that "an
output that's the same file as the named input is refused", and README.md agrees. Neither excepts
standard output, and the same command with `-o /dev/stdout` is refused, as `cat f >> f` is.

**The program** printed no warning, exited with 0, and added the report to the packed file, which
then can't be unpacked or appended to. `unpack dealer.rif >> dealer.rif` does the same, and
`pack decks.txt -o - >> decks.txt` adds the packed bytes to the text. It's small because it takes a
slip in the shell, and the old bytes are still there for someone who knows where to cut. With `1<>`
in place of `>>`, they're overwritten.

### For the owner to decide
1. **Should `pack` refuse to print onto the end of a file that isn't empty?** Someone who reaches
   for `>>` in place of `--append`, as in `pack tonight.txt -o - >> dealer.rif`, gets the usual
   summary and exit code 0. From then on the whole file is refused for its extra bytes, and no
   command gets the earlier nights back. No rule forbids this, and no wrong deck is printed.

### What I tried, and found right
- Three earlier versions, built from the history, on 200 pairs of random texts. Their files unpack
  exactly, and appending to one gives the bytes that its version packs at once. An old file of 0
  decks can be appended to as well. The two versions from before `--chain` refuse chained files.
- The dealers' odds. On 300,000 decks of 3 and of 5 cards, the careful dealer fits the exact
  Gilbert-Shannon-Reeds chances, and random decks are uniform, singly and in pairs. Eleven seeds
  shared no deck, and the clumps in a long deck average 2, 4 and 8 cards.
- About 1,400 runs of `pack`, `--append`, `unpack` and `report` with a system call made to fail. A
  failed read was never taken for the text's end, and the output was always the old file or the new.
  Only the last sync, as in item 2 of the review above, gave the new file with a failure. A failed
  `close` or `stat` can leave the hidden temporary file, as Ctrl-C does.
- Typing at a terminal, a terminal that hangs up, a reset socket, closed and non-blocking streams,
  a reader or writer that stalls for 40 s, stopping and resuming, signals, and limits on memory,
  file size and open files.
- About 70 command lines, with odd names, `/dev/fd`, mistyped options and redirections.
- Sixteen more shapes of large text, such as a huge deck before millions of tiny ones, sizes that
  alternate at a batch's edge, and 200 MB of blank lines or leading zeros. One core gave the same
  bytes as four, and no run took 5 s. Decks of 40 million cards kept to README.md's memory.
- Stray bytes in a text. Lines that end in a lone carriage return are read as one line, and refused
  for a repeated card. A byte-order mark after the start, as from joining two texts, is a bad line.
- `simulate`, `pack` and `unpack` under valgrind, which hides AVX-512, against their usual answers.
- 350 races of four appends, on the first night and through different names for one file, and 600
  files with blocks zeroed, filled or swapped. No deck was silently lost, and no damage got through.
