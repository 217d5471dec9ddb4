// The riffle command. Only this module and its parts touch files and streams.

part output_rules, synced_output

import cli
import file_changes
import io
import ./chain { Kind }
import ./command_line { Command, DealOptions, SimulateOptions }
import ./deck_text
import ./envelope
import ./old_decks
import ./pack_job { Job }
import ./pack_text
import ./packing
import ./range_coder
import ./report_text
import ./simulation { Experiment, Shuffle }
import ./unpack_text

// This is enough for steady figures, and it keeps a simulation of huge decks from taking hours.
const default_simulated_cards = 52_000

// An append's save failed, and the old file wasn't found afterward. A save can fail after it has
// replaced the file, so someone who simply tried again might add the decks twice.
type MaybeAdded { cause: io.Error }

const maybe_added_advice: LogLine =
  "the decks may have been added, so check with `riffle report` before trying again"

// Nothing is written until every deck has been accepted.
fn pack(input: Path?, output: Path?, rule: deck_text.SizeRule, kind: Kind) {
  // No output is made, replaced or printed unless there's a deck to put in it.
  claim before io.save_or_print(_, _) {
    last packing.Packer.finish(packer) returned _ and packer.deck_count > 0
  }

  claim never uses files except [files.read, io.save_or_print]
  claim never uses Stdout except [io.save_or_print]

  text = open_checked(:pack, input, output)
  packer = pack_text.pack(text, (edit reader) => reader.next(), Job.new(rule, kind))
  (decks, cards) = (packer.deck_count, packer.card_count)
  file = packer.finish()
  check_again(:pack, output)
  io.save_or_print(output, add => add(file))
  print_summary(decks, cards, file.size)
}

// The file is replaced whole, and only if no other run has changed it since it was read.
fn append(input: Path?, output: Path, rule: deck_text.SizeRule, kind: Kind) {
  // What's saved is the packer's file. It has more decks than the one that it replaces, which has
  // to have been read without a fault.
  claim before file_changes.Snapshot.replace_if_unchanged(replaced, _, saved) {
    last packing.Packer.finish(packer) returned finished
      and saved == finished
      and if replaced.bytes is some(old_file) {
        last old_decks.resume(file: resumed) returned job
          and resumed == old_file
          and packer.deck_count > job.packer.deck_count
      } else {
        packer.deck_count > 0
      }
  }

  claim succeeds == (file_changes.Snapshot.replace_if_unchanged returned _)

  // A save that fails may still have replaced the file. So its error only goes without a warning if
  // it gave way to another run, or the old file is seen after it.
  claim after file_changes.Snapshot.replace_if_unchanged(replaced, path, _) failed problem {
    not fails io.Error
      or problem.reason is :changed
      or any file_changes.snapshot(read, _) returned found {
        read == path and found.bytes == replaced.bytes
      }
  }

  claim never uses files except [files.read, file_changes.Snapshot.replace_if_unchanged]
  claim never uses Stdout

  text = open_checked(:append, input, output)
  seen = file_changes.snapshot(output)
  job = if seen.bytes is some(bytes) {
    old_decks.resume(bytes, rule, kind)
  } else {
    Job.new(rule, kind)
  }

  packer = pack_text.pack(text, (edit reader) => reader.next(), job)
  (decks, cards) = (packer.deck_count, packer.card_count)
  file = packer.finish()
  seen.replace_if_unchanged(output, file) catch cause {
    if cause.reason is :changed or is_seen_unchanged(output, seen) { fail cause }
    fail MaybeAdded { cause }
  }

  print_summary(decks, cards, file.size)
}

// A file that can't be read may have changed.
fn is_seen_unchanged(path: Path, seen: file_changes.Snapshot) -> Bool {
  found = file_changes.snapshot(path) catch _ { return false }
  found.bytes == seen.bytes
}

fn print_summary(decks: Size, cards: Size, file_size: Size) {
  size = file_size.with_commas()
  bits = packing.bits_per_card(file_size, cards).to_fixed(2)
  io.print_error("{decks.with_noun("deck", "decks")} in {size} bytes, {bits} bits a card")
}

fn unpack(input: Path?, output: Path?, sync_bytes: Size = default_sync_bytes) {
  file = open_checked(:unpack, input, output).read_all()
  with unpack_text.Mail = unpack_text.Inboxes.new() {
    unpack_text.unpack(file, () => write_text(output, sync_bytes))
  }
}

fn report(input: Path?, output: Path?) {
  file = open_checked(:report, input, output).read_all()
  io.save_or_print(output, add => {
    report_text.write(file, add)
    check_again(:report, output)
  })
}

fn simulate_dealers(options: SimulateOptions) {
  deck_count = options.decks else default_simulated_cards.ceil_div(options.cards)
  experiment = Experiment { deck_size: options.cards, deck_count, seed: options.seed }
  io.write_stdout(experiment.size_table(options.riffles))
}

fn deal(options: DealOptions) {
  experiment = Experiment {
    deck_size: options.cards,
    deck_count: options.decks,
    seed: options.seed,
  }

  shuffle: Shuffle = match options.riffles {
    some(riffles) => :riffled(options.dealer else :careful, riffles)
    none => :random
  }

  io.with_stdout(add => {
    if options.chain {
      experiment.deal_chained(shuffle, deck => deck_text.write(deck, add))
    } else {
      experiment.deal(shuffle, deck => deck_text.write(deck, add))
    }
  })
}

fn run(command: Command) {
  match command {
    :pack(file, options) if options.append => {
      output = options.out.path() else panic("--append is refused with -o -")
      append(file?.path(), output, options.size_rule(), options.kind())
    }
    :pack(file, options) =>
      pack(file?.path(), options.out.path(), options.size_rule(), options.kind())
    :unpack(file, options) => unpack(file?.path(), options.out?.path())
    :report(file, options) => report(file?.path(), options.out?.path())
    :simulate(options) => simulate_dealers(options)
    :deal(options) => deal(options)
  }
}

fn main() -> u8 {
  command = cli.read<Command>("riffle") catch e { return cli.report(e) }
  run(command) catch failure {
    return match failure {
      deck_text.BadLine(line) => io.report(1, "riffle: {line}")
      deck_text.BadOldDeck(old_deck) => io.report(1, "riffle: {old_deck}")
      pack_text.NoDecks(_) => io.report(1, "riffle: the text has no decks")
      envelope.Damage(damage) => io.report(1, "riffle: {damage.message}")
      range_coder.Invalid(_) => io.report(1, "riffle: the packed file's contents aren't decks")
      NoAnswer(_) => io.report(2, "riffle: the work was canceled")
      BadOutput(bad) => io.report(2, "riffle: {bad.message}")
      SilentRefusal(_) => 2
      old_decks.NotChained(_) =>
        io.report(2, "riffle: the packed file isn't chained, so --chain can't be used to add to it")
      io.Error(reason) => io.report(2, "riffle: {reason}")
      MaybeAdded(added) => io.report(2, "riffle: {added.cause}; {maybe_added_advice}")
    }
  }

  0
}
