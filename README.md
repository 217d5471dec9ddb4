# riffle

`riffle` is a command for anyone who studies card dealers. It compresses the orders of shuffled
decks, so that a file's size shows how little its dealer shuffled.

Lazy shuffling leaves long runs of consecutive cards still in order, threaded through one another.
These are called *rising sequences*, and the deck 1 4 2 5 3 has two: 1 2 3 and 4 5. The program
records only which sequence each position draws from. A riffle at most doubles the sequences, so it
adds at most about a bit a card.

It's proved that every deck comes back in its exact order, and that a bad deck or a file that's cut
short is refused. That covers the steps that read, code and print decks, and the code that joins
them is only tested. The last section of this page says just what's proved.

## Comparing a lazy dealer with a careful one
Build the program with `stet build -o riffle`. Then have two simulated dealers riffle 1,000 decks
three times each, and pack their decks.

    $ ./riffle deal --dealer lazy --riffles 3 --decks 1000 > lazy.txt
    $ ./riffle deal --dealer careful --riffles 3 --decks 1000 > careful.txt
    $ ./riffle pack lazy.txt -o lazy.rif
    1,000 decks in 11,695 bytes, 1.80 bits a card
    $ ./riffle pack careful.txt -o careful.rif
    1,000 decks in 20,480 bytes, 3.15 bits a card
    $ ./riffle unpack lazy.rif | cmp - lazy.txt

The lazy dealer's file is little more than half the size, since those decks are less mixed. The last
command prints nothing, because unpacking gives back every deck in exactly its order.

`simulate` makes that comparison for each dealer and each number of riffles, beside truly random
decks. The two files above are in its row for 3 riffles. `deal` prints the decks behind any cell.

    $ ./riffle simulate --riffles 7
    File sizes for 1,000 decks of 52 cards, in bytes (and bits a card)

    riffles        careful          hasty           lazy         random
          0     735 (0.11)     735 (0.11)     735 (0.11)  31,821 (4.90)
          1   7,467 (1.15)   6,301 (0.97)   4,684 (0.72)  31,821 (4.90)
          2  13,996 (2.15)  11,929 (1.84)   8,360 (1.29)  31,821 (4.90)
          3  20,480 (3.15)  17,183 (2.64)  11,695 (1.80)  31,821 (4.90)
          4  25,933 (3.99)  21,331 (3.28)  14,619 (2.25)  31,821 (4.90)
          5  29,030 (4.47)  24,315 (3.74)  17,165 (2.64)  31,821 (4.90)
          6  30,510 (4.69)  26,488 (4.08)  19,388 (2.98)  31,821 (4.90)
          7  31,209 (4.80)  28,012 (4.31)  21,314 (3.28)  31,821 (4.90)

The careful dealer follows the Gilbert-Shannon-Reeds model, and drops 2 cards at a time on average.
The hasty one drops 4, and the lazy one 8. A random deck takes 4.90 bits a card, against the 4.34
that's the least possible for 52 cards. `--cards`, `--decks` and `--seed` change the experiment. The
seed is 1 unless you give another, so `deal` and `simulate` repeat their results.

## Packing your own decks
A text of decks has one on each line: the numbers from 1 to n in any order, with spaces between.
Number the cards as they lay before the shuffle, since sequences are counted from that order.

    $ printf '1 4 2 5 3\n5 4 3 2 1\n' | ./riffle pack -o two.rif
    2 decks in 22 bytes, 17.60 bits a card
    $ ./riffle unpack two.rif
    1 4 2 5 3
    5 4 3 2 1
    $ echo 1 2 2 | ./riffle pack -o bad.rif
    riffle: line 1: card 2 is repeated

Both commands read a named file or standard input, and write to `-o FILE`, where `-` is standard
output. Blank lines and extra spaces aren't kept. `pack` refuses a deck with a missing or repeated
card, and `unpack` refuses a file that's cut short or damaged.

A deck that's lost its highest card looks like a smaller deck, so a file's decks must all be one
size. That's the first deck's size, unless an option such as `--cards 52` gives it. `--mixed` turns
the check off.

The exit code is 1 for a bad deck, a text with no decks or a damaged file, and 2 for a wrong command
line, a refused output or a file that can't be read or written. It's 102 if memory runs out, unless
the system kills the program first.

## Following a dealer from one shuffle to the next
A real dealer goes on from the last order, as `deal --chain` does, and soon every deck looks random.
`pack --chain` measures each deck from the one before, so the size shows the shuffles again. Such a
file is *chained*, and any other is *plain*.

    $ ./riffle deal --chain --riffles 2 --decks 1000 > night.txt
    $ ./riffle pack night.txt -o night.rif
    1,000 decks in 31,810 bytes, 4.89 bits a card
    $ ./riffle pack --chain night.txt -o night.rif
    1,000 decks in 13,996 bytes, 2.15 bits a card

It renumbers each deck, by replacing each card with its position in the deck's *starting order*.
That's the deck just before, or 1 to n for the first deck and after a change of size. A blank line
doesn't restart the chain. The file is the size of a plain one of the renumbered decks, so it can be
read against `simulate`'s table. `deal` makes the same shuffles with or without `--chain`, which is
why this size is the careful dealer's for 2 riffles. `unpack` needs no option, and gives back the
decks as you wrote them.

## Finding the lazy shuffles
`report` has a line for each deck in a packed file of either kind. It takes standard input and `-o`
as `unpack` does.

    $ printf '1 4 2 5 3\n2 1 5 4 3\n2 1 5 4 3\n3 4 5 1 2\n' | ./riffle pack --chain -o four.rif
    4 decks in 23 bytes, 9.20 bits a card
    $ ./riffle report four.rif
    deck cards sequences riffles
    1 5 2 1
    2 5 2 1
    3 5 1 0
    4 5 5 3

The sequences are counted from the starting order that the deck was packed with, which is always 1
to n in a plain file. The last column is the fewest riffles that could leave that many. **It's only
a lower bound, and stops rising once a deck is well mixed.** A deck of 52 nearly always shows 5,
whether a careful dealer riffled it 5 times or 20.

## Adding tonight's decks
`pack --append` puts a text's decks after those that are already in the `-o` file, or starts that
file if there's none. The result is byte for byte what `pack` writes for all the decks at once, and
the summary is for the whole file.

    $ printf '1 4 2 5 3\n2 1 5 4 3\n' | ./riffle pack --append --chain -o dealer.rif
    2 decks in 21 bytes, 16.80 bits a card
    $ printf '2 1 5 4 3\n3 4 5 1 2\n' | ./riffle pack --append -o dealer.rif
    4 decks in 23 bytes, 9.20 bits a card
    $ cmp dealer.rif four.rif
    $ echo 2 4 1 3 | ./riffle pack --append --cards 4 -o dealer.rif
    riffle: deck 1 of the packed file: the deck's size is 5, and should be 4

A chained file stays chained, with or without `--chain`, and goes on from its last deck. A plain
file stays plain. The rule on sizes covers the old decks too, and a file doesn't remember `--cards`
or `--mixed`, so one of mixed sizes needs `--mixed` each night. A bad line's number counts from the
start of the text.

## The refusals that protect a file
These exit with 1:
- **`pack` refuses a text with no decks,** such as an empty or blank one, and writes nothing. So a
  command before it in a pipe that fails without printing can't cost you your packed file. An append
  refuses such a text too, however many decks its file has.
- **An append leaves alone a file that's damaged, or isn't a packed file.** It starts a file only
  where there's none at all, and refuses an empty one as cut short.

These exit with 2:
- **An output can't be the named input.**
- **No command prints onto the file that it's reading,** by name or as standard input, as in
  `unpack < two.rif >> two.rif`. That covers `pack`'s summary, so
  `pack decks.txt -o x 2>> decks.txt` is refused too.
- **`pack` prints no packed bytes onto a file that isn't empty.** The shell's `>>` can't take the
  place of `--append`, since it would make the whole file unreadable.
- **`report` doesn't replace a packed file.** It refuses an `-o` file that starts with the four
  bytes of a packed file, even if it's damaged further on, or is reached through `/dev/stdout`. It
  also refuses one that it can't read, since that may be a packed one.
- **An append refuses `-o -`, a pipe or a device as its output, and `--chain` on a plain file.**
- **An append adds nothing if another run changes the file meanwhile,** so run it again.

Printing includes `-o -`, and an `-o` that's a link to the file behind standard output or error, as
`/dev/stdout` is. A refusal to print, or to replace a packed file, has no message if standard error
is the file that it protects, since the message would spoil that file. So only the exit code shows
that `report dealer.rif >> dealer.rif 2>&1` was refused.

## Limits
### What can still spoil a file
- **Without `--append`, `pack` replaces its `-o` file, even a packed one, and so does `unpack`.**
  For those two, `-o` may be the file behind standard input, so `pack -o decks < decks` replaces the
  text with its packed file.
- **The shell's `>` empties a file before the program starts,** so no refusal can save it.
- **Printing text onto a packed file that isn't the input goes unnoticed,** as in
  `report monday.rif >> dealer.rif`. So does `cat dealer.rif | riffle unpack >> dealer.rif`, since
  the input there is a pipe.
- **Every other message is printed wherever standard error leads.** So
  `report dealer.rif -o dealer.rif 2>> dealer.rif` is refused, but adds its message to the file.
- **A short first deck sets the file's size.** Without `--cards`, a lone deck that lacks its highest
  card is taken for a smaller deck, and so are several if they all lack it. Later nights' whole
  decks are then refused. Giving `--cards` from the first night prevents that.
- **If a pipe fails after some whole decks, they're packed or appended,** since it looks as if it
  had finished. Running an append again repeats them.
- **Another run can slip in after the last check.** `report` looks at its `-o` file once more just
  before it saves, and `pack` at standard output just before it prints, but neither holds a lock.
- **The checks on printing look through /dev/stdin, /dev/stdout and /dev/stderr.** They miss a file
  that those can't reach, such as one whose path is longer than the system allows.

### A run that's stopped, or a disk that fails
No signal is caught. Ctrl-C leaves the old output whole, but may leave a hidden temporary file,
`.NAME.*.saving~`, beside it until that output is next written.

An append replaces its file whole, so a kill, a power cut or a failing disk leaves it with all of
the new decks or none. An append that fails, and has put its decks in or can't tell, exits with 2
and says `the decks may have been added`. After that, a kill or a power cut, see which with `report`
before you try again, or you may add the decks twice.

### Memory and time
A deck can have up to 4,294,967,295 cards, if it fits in memory. It takes up to about 10 bytes a
card, or 20 in a chain, and up to 10 more to append to its file. Nothing else limits what a file
unpacks to, so a tiny one, honest or forged, can ask for more memory than there is and print
gigabytes of text. A huge `--cards` or `--riffles` can likewise keep `deal` or `simulate` busy for a
long time, or run it out of memory.

### Forged files
The checksum catches accidents, and not forgery. A file that's forged with a right checksum may
unpack to some whole decks before it's refused. `report` gives the sequences that a file states,
which a forged one can overstate.

## Speed
These are for ten million cards, on four cores, with the output saved to disk. The ranges run from
one riffle to random decks.

| Load | Pack | Unpack |
|-|-|-|
| 200,000 decks of 52, or 25,000 of 416 | 80 to 150 ms, 11 to 19 MB | 105 to 180 ms, 7 to 16 MB |
| One deck | 160 to 280 ms, 43 to 53 MB | 225 to 350 ms, 13 to 85 MB |

Most of that is the range coder, which takes one card after another on one core, while the other
cores read, split, merge and write. More cores won't make it faster.

With `--chain`, `pack` takes about twice as long, since that core also renumbers and splits each
deck, and `unpack` takes about the same. Two chained decks of five million cards take up to 100 MB.
`report` takes 170 to 280 ms, since it decodes the file once to check it and again to print.

`--append` unpacks the old decks and packs them again, on one core. For a file of ten million cards
that takes 0.25 to 1 s, and about 20 MB for decks of 52, or up to 215 MB for one chained deck.

`simulate --decks 200000` takes about 50 ms and 3 MB. It works out each file's size from two counts
for each deck, and only packs a file if the coder's rounding could change its size by a byte.

## The format
The labels are range coded, so a deck of n cards in r sequences takes at most about
n log2(r) + 2 log2(n) bits, and less if its cards fall in clumps. A file adds about 20 bytes,
including its length and a CRC-32C. A chained file differs only in its version, which is 2, and in
holding its decks renumbered. src/layout.stet and src/envelope.stet give the layout. A file is one
coded stream, with no independent blocks for speed, since its size is the program's result.

A version from before `--chain` refuses a chained file. A file of 0 decks from an earlier version
unpacks to nothing, with exit code 0.

## What's proved, and what's tested
The proofs cover the steps that the command runs: reading, splitting, coding, decoding, merging and
printing decks. They hold for any input that fits in memory, and say nothing of time or memory.

**The code that joins those steps is only tested,** except where a rule below says "of the command
itself". That code reads the options, handles the files, passes decks from core to core, and gives
each refusal its message and exit code. So the rules about a whole text or file are proved of a
simple stand-in, src/round_trip.stet, which runs the same steps on one core, with `--mixed`. Tests
check that the command gives the same answers.

The command reads a line of over a megabyte in parts. Such a deck is proved to come back when it's
the only one in its file. Among other decks, or in an append's text, that's only tested.

### Proved
Packing and unpacking:
- **Every deck comes back in its exact order,** chained or not, and nothing else comes with it.
- **A line of any length is accepted exactly when it's blank, or is a whole deck** of a size that
  `--cards`, `--mixed` or the first deck allows. The text is only ever divided between lines or
  words, and no byte is lost. Skipping a byte-order mark is only tested.
- **A text is packed exactly when it has a deck and no bad line.**
- **`pack` makes, replaces or prints no output unless it has packed a deck.** That's proved of the
  command itself. That it then writes the bytes that it packed is only tested.

Appending:
- **After any number of appends, unpacking gives the old decks and then the new ones,** each in its
  exact order.
- **A file that's built up over several nights is byte for byte the one that's packed all at once,**
  chained or not.
- **A file that `pack` wrote can be added to,** unless one of its decks breaks the rule on sizes, or
  it's plain and you give `--chain`. Then it's refused. The file's first deck counts as the first.
- **An append only saves a file with more decks than the one that it replaces,** and never replaces
  one that's cut short or has a wrong checksum. That's proved of the command itself.
- **An append whose save fails leaves out its warning only if it then finds the old file,** or the
  save gave way to another run. It succeeds exactly when its save does. That's proved of the command
  itself. The warning's words, and that a save that gives way has added nothing, are only tested.

Damage and crashes:
- **A file that's been cut short, has extra bytes at its end or is changed in any one byte is
  refused,** before any deck is decoded. That includes the byte that says whether it's chained.
  Wider damage isn't covered: it's left to the checksum, which misses about one in four billion.
- **Any file, even a forged one, gives only whole decks.** No bytes can make unpacking's steps
  overflow or read out of range.
- **Reading, splitting and coding a deck can't crash,** short of 2^56 cards or lines, and apart from
  the checks at run time below. Each card's label names one of its deck's own sequences.

Riffles and sizes:
- **k riffles leave at most 2^k rising sequences,** however the deck is cut and interleaved. They're
  counted from its starting order, which in a chain is the deck before, however mixed that was. The
  simulated dealers make such riffles.
- **k riffles cost at most about k bits a card,** chained or not. If every deck has n cards, and is
  at most k riffles on from its starting order, the file takes at most k bits a card, plus
  2 log2(n) + 4 + n / 131,072 bits a deck, plus 32 bytes. For 52 cards, that's 14 bits a deck. A
  file of mixed sizes can take more, about 13 + log2(n) bits for each change of size. The size of a
  chain whose first deck is already mixed is only tested.
- **`report` never credits a deck with more riffles than it had from its starting order.** It finds
  each deck's true size and sequences, and its riffles are the least k for which 2^k is at least the
  sequences. Printing the lines, and printing nothing for a refused file, are only tested.
- **`simulate` riffles as `deal` does, if each card falls from the same hand.** It works out a
  deck's cost from two counts: its sequences, and how often a card follows the one just below it in
  number. For a riffled deck those counts are right, and with its size they fix what `pack` spends
  on it, to within the rounding that `simulate` allows for. The rest of `simulate` is only tested.

### Checked at run time
Each of these would stop the program, and only a bug could cause one.
- Every deck that `deal` prints is whole.
- A deck that `pack` refuses has a flaw that it can name.
- `--append` has a file to add to, since the command line was refused if it had `-o -`.
- A long deck's parts belong to that deck and add up to its size, when they reach another core, and
  only text reaches the writer.

### Only tested
- That the command, on several cores, gives what the stand-in gives. The tests also compare the
  packed bytes, the unpacked decks and the refusals with those of a slow and simple version, in
  src/reference.tests, and run ten million cards through the built program.
- Which line, deck or mistake a refusal names.
- That `report` replaces no packed file, and that no command prints onto its own input, or packed
  bytes onto a file that isn't empty. test/streams.sh tries the shell's redirections.
- That `deal --chain`'s decks, renumbered, are `deal`'s, and that `pack --chain` refuses a text in
  the same words as `pack`.
- That `simulate` draws the same random numbers as `deal`, and counts a random deck of up to 64
  cards rightly. Its totals are compared exactly with those of `deal`'s decks, at each size up to
  64.
- `simulate`'s floating-point arithmetic, from the counts to a size in bytes. That's compared with
  the coder's true cost in bits, and with the sizes of real files.
- That sizes level off at a random deck's, the dealers' odds, how `deal` breaks a long line into
  pieces to print it, and the speed.
- That a failure, a kill or a power cut leaves the old output file or the new one, and that two
  appends at once lose no decks.

The claims are written in the terms of a few models, which are never run: src/sequences.stet for
labels and moves, riffles.stet, renumbering.stet for chains, spelling.stet for text, intervals.stet
for the coder, layout.stet for the file, and costs.stet. Most of their lemmas are in src/proofs/.
