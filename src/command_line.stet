// The commands and their options. The comments on these types are the text of `--help`.

import cli
import ./chain { Kind }
import ./dealers { Dealer }
import ./deck { DeckSize }
import ./deck_text { SizeRule }
import ./simulation { DeckCount, MaxRiffles }

// Compresses card orders by recording how their rising sequences interleave.
pub type Command =
  | pack(file: cli.FileOrDash?, PackOptions)  // pack a text file that has a deck on each line
  | unpack(file: cli.FileOrDash?, UnpackOptions)  // turn a packed file back into text
  | report(file: cli.FileOrDash?, ReportOptions)  // list each packed deck's sequences and riffles
  | simulate(SimulateOptions)  // print dealers' file sizes beside that of random decks
  | deal(DealOptions)  // print one simulated dealer's decks

pub data PackOptions {
  out: cli.FileOrDash,  // where to write the packed file
  cards: DeckSize?,     // refuse any deck that doesn't have N cards
  mixed: Bool,          // allow decks of different sizes
  chain: Bool,          // measure each deck from the one before
  append: Bool,         // add the decks after any that the packed file already has
}
  where cards is none or not mixed, "--cards and --mixed can't be used together",
    not append or out.file() is not none, "--append and -o - can't be used together"

pub data UnpackOptions {
  out: cli.FileOrDash?,  // where to write the decks, in place of standard output
}

pub data ReportOptions {
  out: cli.FileOrDash?,  // where to write the report, in place of standard output
}

pub data SimulateOptions {
  riffles: MaxRiffles = 10,  // go up to N riffles
  cards: DeckSize = 52,      // the cards in each deck
  decks: DeckCount?,         // the decks in each file (default: enough for 52,000 cards)
  seed: Int = 1,             // the same seed gives the same decks
}

pub data DealOptions {
  dealer: Dealer?,       // who riffles (default: careful)
  riffles: Size?,        // how many times each deck is riffled
  random: Bool,          // deal truly random decks instead
  chain: Bool,           // shuffle each deck on from the one before
  cards: DeckSize = 52,  // the cards in each deck
  decks: DeckCount = 1,  // how many decks to deal
  seed: Int = 1,         // the same seed gives the same decks
}
  where random == (riffles is none), "give either --riffles or --random",
    dealer is none or not random, "--dealer and --random can't be used together"

pub Command is cli.Cli
pub PackOptions is cli.Cli { out as "-o --out FILE", cards as "--cards N" }
pub UnpackOptions is cli.Cli { out as "-o --out FILE" }
pub ReportOptions is cli.Cli { out as "-o --out FILE" }
pub SimulateOptions is cli.Cli
pub DealOptions is cli.Cli { dealer as "--dealer" }

pub fn PackOptions.size_rule(self) -> SizeRule {
  if @cards is some(size) { :exactly(size) } else if @mixed { :mixed } else { :like_the_first }
}

pub fn PackOptions.kind(self) -> Kind {
  if @chain { :chained } else { :plain }
}
