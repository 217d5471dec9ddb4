// The riffle command. Only this module and its parts touch files and streams.

part synced_output

import cli
import file_changes
import io
import ./chain { Kind }
import ./command_line { Command, DealOptions, SimulateOptions }
import ./deck_text
import ./envelope
import ./old_decks
import ./pack_text { Job }
import ./packing
import ./range_coder
import ./report_text
import ./simulation { Experiment, Shuffle }
import ./unpack_text

// This is enough for steady figures, and it keeps a simulation of huge decks from taking hours.
const default_simulated_cards = 52_000

table BadOutput | message: LogLine {
  is_input      | "the output would replace the input"
  is_packed     | "the report would replace a packed file"
  not_empty     | "the output is a file that isn't empty: to add decks to one, use --append -o FILE"
}

type SilentRefusal {}
type MaybeAdded { cause: io.Error }

const maybe_added_advice: LogLine =
  "the decks may have been added, so check with `riffle report` before trying again"

// Follows links. Explaining a path that's no good is left to the call that reads or writes it.
fn regular_file(path: Path) -> io.Stat? {
  stat = io.stat(path) catch io.Error { reason: :invalid | :denied, .. } { none }
  if stat?.kind == :file { stat } else { none }
}

fn leads_to(path: Path, file: io.Stat) -> Bool {
  regular_file(path) is some(found) and found.is_same_file(file)
}

// The regular file that `io.save_or_print` would print onto, if any. It prints for any link that
// leads to the file behind standard output or error, as /dev/stdout does.
fn printed_file(output: Path?) -> io.Stat? {
  some(path) = output else return regular_file("/dev/stdout")
  file = try regular_file(path)
  is_stream = leads_to("/dev/stdout", file) or leads_to("/dev/stderr", file)
  if is_stream and io.stat_no_follow(path)?.kind == :link { file } else { none }
}

// After `2>&1`, the message would spoil the very file that's being protected.
fn refuse_output(file: io.Stat, reason: BadOutput) {
  if leads_to("/dev/stderr", file) { fail SilentRefusal {} }
  fail reason
}

fn check_not_printed_on(input: Path?, output: Path?) {
  if printed_file(output) is some(file) and leads_to(input else "/dev/stdin", file) {
    refuse_output(file, :is_input)
  }
}

// The file behind standard input may be replaced, since it's read whole first.
fn check_apart(input: Path?, output: Path?) {
  check_not_printed_on(input, output)
  if input is some(from) and output is some(to) and io.is_same_file(from, to) {
    fail BadOutput.is_input
  }
}

// Packed bytes can only be unpacked from a file that holds nothing else.
fn check_empty_if_printed(output: Path?) {
  if printed_file(output) is some(file) and file.size > 0 { refuse_output(file, :not_empty) }
}

// Nothing is written until every deck has been accepted.
fn pack(input: Path?, output: Path?, rule: deck_text.SizeRule, kind: Kind) {
  // No output is made, replaced or printed unless there's a deck to put in it.
  claim before io.save_or_print(_, _) {
    last packing.Packer.finish(packer) returned _ and packer.deck_count > 0
  }

  claim never uses files except [files.read, io.save_or_print]
  claim never uses Stdout except [io.save_or_print]

  check_not_printed_on(input, summary_output)
  check_apart(input, output)
  text = io.reader_or_stdin(input)
  check_empty_if_printed(output)
  packer = pack_text.pack(text, (edit reader) => reader.next(), Job.new(rule, kind))
  (decks, cards) = (packer.deck_count, packer.card_count)
  file = packer.finish()
  check_empty_if_printed(output)  // Another run may have printed there meanwhile.
  io.save_or_print(output, add => add(file))
  print_summary(decks, cards, file.size)
}

// The file is replaced whole, and only if no other run has changed it since it was read.
fn append(input: Path?, output: Path, rule: deck_text.SizeRule, kind: Kind) {
  // What's saved is the packer's file. It has more decks than the one that it replaces, which has
  // to have been read without a fault.
  claim before file_changes.Snapshot.replace_if_unchanged(replaced, _, saved) {
    last packing.Packer.finish(packer) returned finished
      and saved == finished
      and if replaced.bytes is some(old_file) {
        last old_decks.resume(file: resumed) returned job
          and resumed == old_file
          and packer.deck_count > job.packer.deck_count
      } else {
        packer.deck_count > 0
      }
  }

  claim succeeds == (file_changes.Snapshot.replace_if_unchanged returned _)

  // A save that fails may still have replaced the file. So its error only goes without a warning if
  // it gave way to another run, or the old file is seen after it.
  claim after file_changes.Snapshot.replace_if_unchanged(replaced, path, _) failed problem {
    not fails io.Error
      or problem.reason is :changed
      or any file_changes.snapshot(read, _) returned found {
        read == path and found.bytes == replaced.bytes
      }
  }

  claim never uses files except [files.read, file_changes.Snapshot.replace_if_unchanged]
  claim never uses Stdout

  check_not_printed_on(input, summary_output)
  check_apart(input, output)
  text = io.reader_or_stdin(input)

  // A pipe or a device holds no old decks, and reading one might never end.
  if io.stat(output) is some(stat) and stat.kind is not :file | :folder {
    fail io.error(output, :not_file)
  }

  seen = file_changes.snapshot(output)
  job = if seen.bytes is some(bytes) {
    old_decks.resume(bytes, rule, kind)
  } else {
    Job.new(rule, kind)
  }

  packer = pack_text.pack(text, (edit reader) => reader.next(), job)
  (decks, cards) = (packer.deck_count, packer.card_count)
  file = packer.finish()
  seen.replace_if_unchanged(output, file) catch cause {
    if cause.reason is :changed or is_seen_unchanged(output, seen) { fail cause }
    fail MaybeAdded { cause }
  }

  print_summary(decks, cards, file.size)
}

// A file that can't be read may have changed.
fn is_seen_unchanged(path: Path, seen: file_changes.Snapshot) -> Bool {
  found = file_changes.snapshot(path) catch _ { return false }
  found.bytes == seen.bytes
}

const summary_output: Path = "/dev/stderr"

fn print_summary(decks: Size, cards: Size, file_size: Size) {
  size = file_size.with_commas()
  bits = packing.bits_per_card(file_size, cards).to_fixed(2)
  io.print_error("{decks.with_noun("deck", "decks")} in {size} bytes, {bits} bits a card")
}

fn unpack(input: Path?, output: Path?, sync_bytes: Size = default_sync_bytes) {
  check_apart(input, output)
  file = io.reader_or_stdin(input).read_all()
  with unpack_text.Mail = unpack_text.Inboxes.new() {
    unpack_text.unpack(file, () => write_text(output, sync_bytes))
  }
}

// A pipe hides where its bytes came from, so this goes by what the output holds.
fn check_not_packed(output: Path?) {
  some(path) = output else return
  if regular_file(path) is some(stat)
      and stat.size >= envelope.magic_size
      and io.open(path).read_exact(0, envelope.magic_size) is some(start)
      and envelope.is_packed_start(start) {
    refuse_output(stat, :is_packed)
  }
}

fn report(input: Path?, output: Path?) {
  check_apart(input, output)
  reader = io.reader_or_stdin(input)
  check_not_packed(output)
  file = reader.read_all()
  io.save_or_print(output, add => {
    report_text.write(file, add)

    // Another run may have packed the file that's about to be replaced.
    if printed_file(output) is none { check_not_packed(output) }
  })
}

fn simulate_dealers(options: SimulateOptions) {
  deck_count = options.decks else default_simulated_cards.ceil_div(options.cards)
  experiment = Experiment { deck_size: options.cards, deck_count, seed: options.seed }
  io.write_stdout(experiment.size_table(options.riffles))
}

fn deal(options: DealOptions) {
  experiment = Experiment {
    deck_size: options.cards,
    deck_count: options.decks,
    seed: options.seed,
  }

  shuffle: Shuffle = match options.riffles {
    some(riffles) => :riffled(options.dealer else :careful, riffles)
    none => :random
  }

  io.with_stdout(add => {
    if options.chain {
      experiment.deal_chained(shuffle, deck => deck_text.write(deck, add))
    } else {
      experiment.deal(shuffle, deck => deck_text.write(deck, add))
    }
  })
}

fn run(command: Command) {
  match command {
    :pack(file, options) if options.append => {
      output = options.out.path() else panic("--append is refused with -o -")
      append(file?.path(), output, options.size_rule(), options.kind())
    }
    :pack(file, options) =>
      pack(file?.path(), options.out.path(), options.size_rule(), options.kind())
    :unpack(file, options) => unpack(file?.path(), options.out?.path())
    :report(file, options) => report(file?.path(), options.out?.path())
    :simulate(options) => simulate_dealers(options)
    :deal(options) => deal(options)
  }
}

fn main() -> u8 {
  command = cli.read<Command>("riffle") catch e { return cli.report(e) }
  run(command) catch failure {
    return match failure {
      deck_text.BadLine(line) => io.report(1, "riffle: {line}")
      deck_text.BadOldDeck(old_deck) => io.report(1, "riffle: {old_deck}")
      pack_text.NoDecks(_) => io.report(1, "riffle: the text has no decks")
      envelope.Damage(damage) => io.report(1, "riffle: {damage.message}")
      range_coder.Invalid(_) => io.report(1, "riffle: the packed file's contents aren't decks")
      NoAnswer(_) => io.report(2, "riffle: the work was canceled")
      BadOutput(bad) => io.report(2, "riffle: {bad.message}")
      SilentRefusal(_) => 2
      old_decks.NotChained(_) =>
        io.report(2, "riffle: the packed file isn't chained, so --chain can't be used to add to it")
      io.Error(reason) => io.report(2, "riffle: {reason}")
      MaybeAdded(added) => io.report(2, "riffle: {added.cause}; {maybe_added_advice}")
    }
  }

  0
}
