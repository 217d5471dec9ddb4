// These tests run the real main on a simulated machine. After the helpers that they share, there's
// a section for each command, and then one for each rule that is tested across commands. What only
// one section uses is at its top.
import file_details
import server/scenarios {
  CommandResult, check_all_or_nothing, check_concurrent, main_host, read_file, read_file_bytes,
  run_command, write_file,
}
import ./dealers { Dealer }
import ./reference

// ---- Shared helpers ----

const decks = "1 4 2 5 3\n5 4 3 2 1\n"
const night = "1 4 2 5 3\n2 1 5 4 3\n\n2 1 5 4 3\n3 4 5 1 2\n1 2 3 4 5\n2 1 5 4 3\n"
const tables = "3 2 1\n3 2 1\n2 4 1 3\n1 2 3 4\n3 2 1\n1\n1\n"

// The machine starts with `decks`, `packed`, which holds the same decks, and an `out` to replace.
fn with_tool(scene: fn()) {
  scenarios.run(main, autostart: false, files: [("decks", decks), ("out", "old")], () => {
    expect run_command("pack decks -o packed") == summary("2 decks in 22 bytes, 17.60")
    scene()
  })
}

fn packed_bytes() -> List<u8> { read_file_bytes("packed") else panic("with_tool packs it") }

fn make_link(target: Path, at: Path) {
  main_host().run_function(() => {
    file_details.make_symlink(target, at) catch e { panic("{e}") }
  })
}

fn summary(line: Str) -> CommandResult { CommandResult { stderr: "{line} bits a card\n" } }

fn report_of(lines: [Text]) -> CommandResult {
  CommandResult {
    stdout: "deck cards sequences riffles\n" + lines.map(line => "{line}\n").join(""),
  }
}

fn refusal(exit_code: Int, message: Str) -> CommandResult {
  CommandResult { exit_code, stderr: "riffle: {message}\n" }
}

// ---- pack ----

table Line | text: Str {
  empty    | "\n"
  spaces   | "  \n"
  controls | "\t\u{c}\r\n"
  deck     | " 2 3 1\n"
}

type FewLines = List<Line> where it.size <= 5

test "a bad deck is refused, and nothing is written" with scenarios {
  with_tool(() => {
    expect run_command("pack -o out", input: "1 2\n1 1") == refusal(1, "line 2: card 1 is repeated")
    expect run_command("pack -o -", input: "1 2\n1 3") == refusal(1, "line 2: card 2 is missing")
    expect run_command("pack -o -", input: "3 1 2\n1 9 9\n")
      == refusal(1, "line 2: card 2 is missing")
    expect run_command("pack --cards 3 -o -", input: "1 +2 3\n")
      == refusal(1, "line 1: item 2 isn't a card number from 1 to 4294967295")
    expect run_command("pack -o out", input: "1 K")
      == refusal(1, "line 1: item 2 isn't a card number from 1 to 4294967295")
    expect run_command("pack -o out", input: "1 2\n1")
      == refusal(1, "line 2: the deck's size is 1, but the first deck's is 2 (--mixed allows that)")
    expect run_command("pack decks --cards 6 -o out")
      == refusal(1, "line 1: the deck's size is 5, and should be 6")
    expect read_file("out") == "old"
  })
}

test "a lone deck that lacks its highest card is a smaller deck, without --cards" with scenarios {
  with_tool(() => {
    expect run_command("pack --cards 5 -o out", input: "1 4 2 3\n")
      == refusal(1, "line 1: the deck's size is 4, and should be 5")
    expect run_command("pack -o out", input: "1 4 2 3\n").exit_code == 0
    expect run_command("unpack out") == CommandResult { stdout: "1 4 2 3\n" }
  })
}

test "a text with no decks is refused, and nothing is written" with scenarios {
  with_tool(() => {
    no_decks = refusal(1, "the text has no decks")
    expect run_command("pack -o out", input: "\n \n1 4 2 5 3\n\n5 4 3 2 1\n\n").exit_code == 0
    expect run_command("pack -o out", input: "") == no_decks
    expect run_command("pack --mixed -o out", input: "\u{feff} \n\t\r\n\n  ") == no_decks
    expect read_file_bytes("out") == packed_bytes()
    expect run_command("unpack out") == CommandResult { stdout: decks }

    write_file("blank", "\n\n")
    expect run_command("pack blank -o new") == no_decks
    expect run_command("unpack new") == refusal(2, "\"new\": no such file or folder")
    expect run_command("pack --cards 52 -o -", input: "\n") == no_decks
  })
}

test "a text is packed exactly when it has a deck" (lines: FewLines, form: u8) with scenarios {
  mark = ["", "\u{feff}"][form % 2]
  text = mark + lines.map(line => line.text).join("") + ["", " "][form / 2 % 2]
  source = ["", "text"][form / 4 % 2]
  rule = ["", "--mixed", "--cards 3"][form / 8 % 3]
  deck_count = lines.count(line => line is :deck)
  with_tool(() => {
    write_file("text", text)
    pack_to = "pack {source} {rule} -o"
    input = if source == "" { text[..] } else { "" }
    if deck_count > 0 {
      expect run_command("{pack_to} out", input).exit_code == 0
      expect read_file_bytes("out") == reference.pack(List.filled(deck_count, [2, 3, 1]))
    } else {
      for output in ["out", "new", "-"] {
        expect run_command("{pack_to} {output}", input) == refusal(1, "the text has no decks")
      }

      expect read_file("out") == "old" and read_file_bytes("new") is none
    }
  })
}

test "other mistakes are reported before a lack of decks" with scenarios {
  with_tool(() => {
    write_file("blank", "\n")
    expect run_command("pack blank -o blank") == refusal(2, "the output would replace the input")
    expect run_command("pack blank -o out --cards 5 --mixed").exit_code == 2
    expect run_command("pack x -o out") == refusal(2, "\"x\": no such file or folder")
    expect run_command("pack -o out", input: "\n \n2\n") == refusal(1, "line 3: card 1 is missing")
    expect read_file("blank") == "\n" and read_file("out") == "old"
  })
}

// ---- unpack ----

test "unpacking restores the decks, from and to files or streams" with scenarios {
  with_tool(() => {
    expect run_command("unpack packed") == CommandResult { stdout: decks }
    expect run_command("unpack", input: packed_bytes()) == CommandResult { stdout: decks }
    expect run_command("unpack packed -o out") == CommandResult {}
    expect read_file("out") == decks

    expect run_command("pack -o out", input: "1  4 2 5 3\r\n\r\n5 4 3 2 1").exit_code == 0
    expect read_file_bytes("out") == packed_bytes()
  })
}

test "decks of different sizes come back if they're packed with --mixed" with scenarios {
  with_tool(() => {
    expect run_command("pack --mixed -o out", input: "1\n2 3 1\n").exit_code == 0
    expect run_command("unpack out") == CommandResult { stdout: "1\n2 3 1\n" }
  })
}

test "chained decks come back as they were written, and a refusal names such a card"
    with scenarios {
  with_tool(() => {
    expect run_command("pack --chain -o out", input: night) == summary("6 decks in 26 bytes, 6.93")
    expect run_command("pack --chain -o out", input: "1 4 2 5 3\n\n4 1 5 4 3\n")
      == refusal(1, "line 3: card 4 is repeated")
    expect run_command("pack --chain -o out", input: "\n") == refusal(1, "the text has no decks")
    expect run_command("unpack out") == CommandResult { stdout: night.replace("\n\n", "\n") }

    write_file("tables", tables)
    expect run_command("pack --chain --mixed tables -o out")
      == summary("7 decks in 28 bytes, 11.79")
    expect run_command("unpack out") == CommandResult { stdout: tables }
  })
}

test "an earlier version's file of no decks unpacks to nothing" with scenarios {
  with_tool(() => {
    file = concat(["RIF", [1, 2, 0, 0, 0, 0, 0, 0, 0, 0, 0, 0xab, 0xe1, 0x43, 0xb9]])
    expect run_command("unpack", input: file) == CommandResult {}
    expect run_command("report", input: file) == report_of([])
  })
}

test "a damaged file is refused, and nothing is written" with scenarios {
  with_tool(() => {
    var file = packed_bytes()
    expect run_command("unpack -o out", input: file[..file.size - 1])
      == refusal(1, "the packed file is cut short, or its header is damaged")
    expect run_command("unpack decks -o out")
      == refusal(1, "the input isn't a packed file, or its start is damaged")
    expect run_command("unpack -o out", input: envelope.seal([1, 0]))
      == refusal(1, "the packed file's contents aren't decks")

    file[15] ^= 1
    write_file("damaged", file)
    expect run_command("unpack damaged")
      == refusal(1, "the packed file is damaged: its checksum is wrong")
    expect read_file("out") == "old"
  })
}

// ---- pack --append ----

test "a chained file grows night by night, with or without --chain" with scenarios {
  with_tool(() => {
    to_dealer = "pack --append -o dealer"
    expect run_command("{to_dealer} --chain", input: "1 4 2 5 3\n2 1 5 4 3\n")
      == summary("2 decks in 21 bytes, 16.80")
    expect run_command(to_dealer, input: "2 1 5 4 3\n\n3 4 5 1 2\n")
      == summary("4 decks in 23 bytes, 9.20")
    expect run_command("{to_dealer} --chain", input: "\n2 4 1 3\n")
      == refusal(1, "line 2: the deck's size is 4, but the first deck's is 5 (--mixed allows that)")
    expect run_command("{to_dealer} --mixed", input: "3 5 4 1 2\n2 4 1 3\n2 4 1 3\n")
      == summary("7 decks in 27 bytes, 6.55")

    stdout = "1 4 2 5 3\n2 1 5 4 3\n2 1 5 4 3\n3 4 5 1 2\n3 5 4 1 2\n2 4 1 3\n2 4 1 3\n"
    expect run_command("unpack dealer") == CommandResult { stdout }
    expect run_command("report dealer")
      == report_of(["1 5 2 1", "2 5 2 1", "3 5 1 0", "4 5 5 3", "5 5 2 1", "6 4 3 2", "7 4 1 0"])
    expect read_file_bytes("dealer") == reference.pack(reference.parse(stdout, :mixed), :chained)
  })
}

test "a plain file stays plain after an append" with scenarios {
  with_tool(() => {
    expect run_command("pack --append decks -o new") == summary("2 decks in 22 bytes, 17.60")
    expect run_command("pack --append --chain -o new", input: "1 2 3 4 5\n")
      == refusal(2, "the packed file isn't chained, so --chain can't be used to add to it")
    expect read_file_bytes("new") == packed_bytes()

    expect run_command("pack --append --cards 5 -o new", input: "\u{feff}" + night)
      == run_command("pack -o out", input: decks + night)
    expect read_file_bytes("new") == read_file_bytes("out")
  })
}

test "an old deck of the wrong size is named by its number in the file" with scenarios {
  with_tool(() => {
    expect run_command(
      "pack --mixed {each("", "--chain")} -o packed",
      input: "\n" + tables,
    ).exit_code == 0
    file = packed_bytes()
    reason = "the deck's size is 4, but the first deck's is 3 (--mixed allows that)"
    expect run_command("pack --append -o packed", input: each("1 2 3", "x", ""))
      == refusal(1, "deck 3 of the packed file: {reason}")
    expect run_command("pack --append --cards 5 decks -o packed")
      == refusal(1, "deck 1 of the packed file: the deck's size is 3, and should be 5")
    expect packed_bytes() == file
  })
}

test "a file of mixed sizes refuses an append without --mixed, or with no decks" with scenarios {
  with_tool(() => {
    expect run_command("pack --mixed -o tables", input: "\u{feff}02 1\r\n\n1\t3  2")
      == summary("2 decks in 22 bytes, 35.20")
    file = read_file_bytes("tables")
    reason = "the deck's size is 3, but the first deck's is 2 (--mixed allows that)"
    expect run_command("pack --append -o tables", input: "2 1\n")
      == refusal(1, "deck 2 of the packed file: {reason}")
    expect run_command("pack --append --mixed -o tables", input: " \n\n")
      == refusal(1, "the text has no decks")
    expect read_file_bytes("tables") == file
    expect run_command("unpack tables") == CommandResult { stdout: "2 1\n1 3 2\n" }
  })
}

test "an append that's refused leaves the files as they were" with scenarios {
  with_tool(() => {
    file = packed_bytes()
    for output in ["packed", "new"] {
      expect run_command("pack --append -o {output}", input: "1 2 3 4 5\n\n1 2 2 4 5")
        == refusal(1, "line 3: card 2 is repeated")
      expect run_command("pack --append -o {output}", input: " \n")
        == refusal(1, "the text has no decks")
      expect run_command("pack --append x -o {output}")
        == refusal(2, "\"x\": no such file or folder")
    }

    expect run_command("pack --append packed -o ./packed")
      == refusal(2, "the output would replace the input")
    for source in ["decks", ""] {
      to_stdout = run_command("pack --append {source} -o -", input: "2 1\n")
      expect to_stdout.exit_code == 2 and to_stdout.stdout == ""
      expect to_stdout.stderr.contains("--append and -o - can't be used together")
    }

    expect packed_bytes() == file and read_file_bytes("new") is none
  })
}

test "a file that unpack refuses isn't added to, or replaced" with scenarios {
  with_tool(() => {
    file = packed_bytes()
    flipped = file[..15] + [file[15] ^ 1] + file[16..]
    for damaged in [[], copy file[..21], flipped, envelope.seal([1, 0]), copy decks.bytes] {
      write_file("out", damaged)
      refused = run_command("pack --append decks -o out")
      expect refused.exit_code == 1 and refused == run_command("unpack out")
      expect read_file_bytes("out") == damaged
    }

    write_file("empty", "")
    expect run_command("pack --append -o empty", input: decks)
      == refusal(1, "the packed file is cut short, or its header is damaged")
  })
}

// ---- report ----

test "a report has a line for each deck, from and to files or streams" with scenarios {
  with_tool(() => {
    expect run_command("pack --chain -o out", input: night).exit_code == 0
    expect run_command("report out")
      == report_of(["1 5 2 1", "2 5 2 1", "3 5 1 0", "4 5 5 3", "5 5 2 1", "6 5 4 2"])

    expect run_command("pack --chain --mixed -o out", input: tables).exit_code == 0
    expect run_command("report out -o -")
      == report_of(["1 3 3 2", "2 3 1 0", "3 4 3 2", "4 4 2 1", "5 3 3 2", "6 1 1 0", "7 1 1 0"])

    unchained = report_of(["1 5 2 1", "2 5 5 3"])
    expect run_command("report", input: packed_bytes()) == unchained
    write_file("out", "old")
    expect run_command("report - -o out", input: packed_bytes()) == CommandResult {}
    expect read_file("out") == unchained.stdout
  })
}

test "report refuses what unpack does, in the same words, and prints nothing" with scenarios {
  with_tool(() => {
    expect run_command("pack {each("", "--chain")} -o packed", input: night).exit_code == 0
    file = packed_bytes()
    var other_kind = copy file
    other_kind[3] ^= 3
    write_file("other_kind", other_kind)
    write_file("cut", file[..file.size - 1])
    for input in ["decks", "cut", "other_kind", "missing"] {
      for output in ["", "-o out", "-o {input}", "-o no/folder", "-o ."] {
        refused = run_command("report {input} {output}")
        expect refused.exit_code != 0 and refused.stdout == ""
        expect refused == run_command("unpack {input} {output}")
      }
    }

    expect run_command("report decks")
      == refusal(1, "the input isn't a packed file, or its start is damaged")
    expect read_file("out") == "old"
  })
}

// ---- simulate ----

// The cell that `simulate` should print, from really dealing and packing 20 decks of 10 cards.
// It's the same whether they're chained or not.
fn real_cell(shuffle: Str) -> Text {
  dealt = run_command("deal {shuffle} --cards 10 --decks 20 --seed 7").stdout
  expect dealt.lines().size == 20
  expect run_command("pack --cards 10 -o packed", input: dealt).exit_code == 0
  size = packed_bytes().size

  chained = run_command("deal --chain {shuffle} --cards 10 --decks 20 --seed 7").stdout
  expect run_command("pack --chain --cards 10 -o packed", input: chained).exit_code == 0
  expect packed_bytes().size == size
  "{size} ({(F64(size) / 25.0).to_fixed(2)})"
}

test "the simulation prints the sizes of real files" with scenarios {
  with_tool(() => {
    lines = run_command("simulate --riffles 2 --cards 10 --decks 20 --seed 7").stdout
      .lines()
      .map(line => line.words().list().join(" "))
    expect lines.size == 6
    expect lines[0] == "File sizes for 20 decks of 10 cards, in bytes (and bits a card)"
    expect lines[2] == "riffles careful hasty lazy random"
    for riffles in 0..=2 {
      cells = Dealer.all.map(dealer => real_cell("--dealer {dealer.name} --riffles {riffles}"))
      expect lines[3 + riffles] == "{riffles} {cells.join(" ")} {real_cell("--random")}"
    }
  })
}

test "the simulation's table has its columns lined up" with scenarios {
  stdout = """
    File sizes for 20 decks of 10 cards, in bytes (and bits a card)

    riffles    careful      hasty       lazy     random
          0  29 (1.16)  29 (1.16)  29 (1.16)  95 (3.80)
          1  55 (2.20)  46 (1.84)  37 (1.48)  95 (3.80)
          2  69 (2.76)  61 (2.44)  46 (1.84)  95 (3.80)

    """
  with_tool(() => {
    expect run_command("simulate --riffles 2 --cards 10 --decks 20 --seed 7")
      == CommandResult { stdout }
  })
}

test "more riffles than a table can have rows for are refused" with scenarios {
  with_tool(() => {
    expect run_command("simulate --riffles {(1 << 56) + each(0, 1)}").exit_code == 2
  })
}

// ---- deal ----

test "deal has a default dealer, follows its seed and refuses options that clash" with scenarios {
  with_tool(() => {
    expect run_command("deal --riffles 0 --cards 3") == CommandResult { stdout: "1 2 3\n" }
    expect run_command("deal --riffles 2") == run_command("deal --riffles 2 --dealer careful")
    expect run_command("deal --riffles 2") != run_command("deal --riffles 2 --seed 2")
    for wrong in ["", "--random --riffles 1", "--random --dealer lazy", "--random --cards 0"] {
      expect run_command("deal {wrong}").exit_code == 2
    }
  })
}

test "a dealer can go on from the deck before" with scenarios {
  with_tool(() => {
    stdout = "1 5 2 6 7 3 8 4\n1 5 2 6 7 3 8 4\n1 3 5 8 2 6 4 7\n2 6 1 3 5 4 7 8\n"
    expect run_command("deal --chain --riffles 1 --cards 8 --decks 4 --seed 3")
      == CommandResult { stdout }
  })
}

test "deal --chain's decks, renumbered, are those that are dealt without --chain" with scenarios {
  shuffle = each("--riffles 0", "--riffles 2", "--riffles 3 --dealer lazy", "--random")
  options = "{shuffle} --cards {each(1, 70)} --decks 5 --seed 7"
  with_tool(() => {
    chained = reference.parse(run_command("deal --chain {options}").stdout, :like_the_first)
    expect chained.size == 5
    expect reference.renumber(chained)
      == reference.parse(run_command("deal {options}").stdout, :mixed)
  })
}

// ---- The command line ----

test "a missing input or a wrong command line exits with 2, and writes nothing" with scenarios {
  with_tool(() => {
    expect run_command("unpack x") == refusal(2, "\"x\": no such file or folder")
    expect run_command("pack decks").exit_code == 2
    expect run_command("pack decks -o out --cards 5 --mixed").exit_code == 2
    expect read_file("decks") == decks and read_file("out") == "old"
  })
}

// ---- Where output may go ----
// test/streams.sh has the cases that need the shell's redirections.

fn packed_file_refusal() -> CommandResult { refusal(2, "the report would replace a packed file") }

table Start | bytes: Str  | is_packed: Bool {
  plain     | "RIF\u{1}"  | true
  chained   | "RIF\u{2}"  | true
  version_0 | "RIF\u{0}"  | false
  version_3 | "RIF\u{3}"  | false
  lowercase | "rif\u{1}"  | false
  shifted   | " RIF\u{1}" | false
}

test "an output that's the named input is refused" with scenarios {
  with_tool(() => {
    expect run_command("pack decks -o decks") == refusal(2, "the output would replace the input")
    expect run_command("unpack packed -o ./packed")
      == refusal(2, "the output would replace the input")
    expect read_file("decks") == decks
  })
}

test "a report doesn't replace a packed file, even a damaged one" with scenarios {
  with_tool(() => {
    file = packed_bytes()
    expect run_command("report -o packed", input: file) == packed_file_refusal()

    write_file("notes", "RIFFLES seen tonight, and other notes\n")
    write_file("cut", "RIF\u{2}\u{7}")
    expect run_command("pack --chain -o monday", input: "1 4 2 5 3\n2 1 5 4 3\n")
      == summary("2 decks in 21 bytes, 16.80")
    for files in ["monday -o packed", "notes -o monday", "packed -o cut"] {
      expect run_command("report {files}") == packed_file_refusal()
    }

    expect run_command("report packed -o packed")
      == refusal(2, "the output would replace the input")
    expect run_command("report x -o packed") == refusal(2, "\"x\": no such file or folder")
    expect run_command("report packed -o notes") == CommandResult {}
    expect read_file("notes") == report_of(["1 5 2 1", "2 5 5 3"]).stdout
    expect packed_bytes() == file and read_file("cut") == "RIF\u{2}\u{7}"
  })
}

test "a report replaces any file but a packed one" (start: Start, rest: List<u8>, form: u8)
    with scenarios {
  // Half of the files are cut off in their first few bytes.
  whole = concat([start.bytes, rest])
  contents = if form % 2 == 0 { whole[..] } else { whole.first_items(rest.size % 5) }
  output = ["out", "link"][form / 2 % 2]
  source = ["packed", "-", "decks"][form / 4 % 3]
  with_tool(() => {
    write_file("out", contents)
    make_link("out", "link")
    input = if source == "-" { packed_bytes() } else { [] }
    printed = run_command("report {source}", input)
    saved = run_command("report {source} -o {output}", input)
    if start.is_packed and contents.size >= 4 {
      expect saved == packed_file_refusal() and read_file_bytes("out") == contents
    } else {
      expect saved == CommandResult { ..printed, stdout: "" }
      expect read_file_bytes("out")
        == if saved.exit_code == 0 { printed.stdout.bytes } else { contents }
    }
  })
}

test "a report doesn't replace a file that's packed while it reads its input" with scenarios {
  with_tool(() => {
    output = each("out", "new")
    slow = scenarios.start_command("report -o {output}")
    slow.type_bytes(packed_bytes())
    expect slow.wait_for_exit(1s) is none
    expect run_command("pack decks -o {output}").exit_code == 0

    slow.close_input()
    expect slow.wait_for_exit(1s) == 2 and slow.stderr() == packed_file_refusal().stderr
    expect read_file_bytes(output) == packed_bytes()
  })
}

// ---- Failing disks, kills and power cuts ----

const warning = "the decks may have been added, so check with `riffle report` before trying again"

// An append makes fewer calls to the disk than this.
const max_disk_calls = 80

table Writer | arguments: Str {
  pack       | "pack decks -o out"
  append     | "pack --append decks -o packed"
  append_new | "pack --append decks -o new"
  unpack     | "unpack packed -o out"
  report     | "report packed -o out"
}

// The real interval is megabytes, so this stands in for main, with one that every page reaches.
fn unpack_syncing_often() -> u8 {
  unpack("packed", "out", 1) catch _ { return 2 }
  0
}

test "whatever fails, the output is the old one or the new one" with scenarios {
  set_time_limit(120s)
  with_tool(() => check_all_or_nothing(each(Writer.all).arguments))
}

test "whatever fails, an output that's synced as it grows is the old or the new" with scenarios {
  file = reference.pack(reference.parse(decks, :mixed))
  scenarios.run(unpack_syncing_often, autostart: false, files: [("out", "old")], () => {
    write_file("packed", file)
    check_all_or_nothing("")
    expect run_command("").exit_code == 0 and read_file("out") == decks
  })
}

test "an append whose last sync fails says that its decks may have been added" with scenarios {
  with_tool(() => {
    file = packed_bytes()
    reason = "\"packed\": the system reported an error"
    scenarios.set_disk_fault(:error)
    expect run_command("pack --append decks -o packed") == refusal(2, reason)
    expect packed_bytes() == file

    scenarios.set_disk_fault(:error_after(1))
    expect run_command("pack --append decks -o packed") == refusal(2, "{reason}; {warning}")
    expect run_command("unpack packed") == CommandResult { stdout: decks + decks }
  })
}

test "whichever call fails, an append leaves the old file or says that it may not" with scenarios {
  set_time_limit(120s)
  (output, good_calls) = (each("packed", "new"), each(0..=max_disk_calls))
  stays_broken = each(false, true)
  with_tool(() => {
    old_file = read_file_bytes(output)
    new_file =
      reference.pack(reference.parse(decks.repeat(if old_file is none { 1 } else { 2 }), :mixed))
    failing = [good_calls] + List.filled(if stays_broken { max_disk_calls } else { 0 }, 0)
    main_host().edit_disk(disk => { disk.failing_calls = failing })
    run = run_command("pack --append decks -o {output}")
    unused = main_host().edit_disk(disk => replace(edit disk.failing_calls, []))
    if good_calls == max_disk_calls { expect run.exit_code == 0 and unused.size == failing.size }

    file = read_file_bytes(output)
    is_warned = run.stderr.ends_with("; {warning}\n")
    if run.exit_code == 0 {
      expect file == new_file and not is_warned
    } else {
      expect run.exit_code == 2
      expect (file == old_file and (stays_broken or not is_warned))
        or (file == new_file and is_warned)
    }
  })
}

// ---- Runs at the same time ----

test "two commands at once act as if one ran after the other" with scenarios {
  with_tool(() => check_concurrent("pack decks -o out", "unpack packed -o out"))
}

test "two appends at once lose no decks" with scenarios {
  to_file = "pack --append -o {each("packed", "new")}"
  with_tool(
    () => check_concurrent("{to_file} decks", to_file, busy: ["changed"], second_input: night)
  )
}

test "an append gives way to a run that changed the file while it read its text" with scenarios {
  with_tool(() => {
    output = each("packed", "new")
    slow = scenarios.start_command("pack --append -o {output}")
    slow.type_text("1 2 3 4 5\n")
    expect slow.wait_for_exit(1s) is none
    expect run_command("pack --append decks -o {output}").exit_code == 0
    file = read_file_bytes(output)

    slow.close_input()
    expect slow.wait_for_exit(1s) == 2
    expect slow.stderr() == "riffle: \"{output}\": it has changed since it was read\n"
    expect read_file_bytes(output) == file
  })
}
