import random
import ./range_decoder { Decoder }
import ./range_encoder { Encoder }
import ./reference

type Event = choice(value: u32, choices: Choices) | flag(Bool, Chance)

fn encode(events: [Event]) -> List<u8> {
  var encoder = Encoder.new()
  for event in events {
    match event {
      :choice(value, choices) => encoder.put_choice(Int(value) % choices, choices)
      :flag(flag, chance) => encoder.put_flag(flag, chance)
    }
  }

  encoder.finish()
}

fn ideal_bits(event: Event) -> F64 {
  match event {
    :choice(_, choices) => F64(choices).log2()
    :flag(true, chance) => (F64(chance.total) / F64(chance.weight)).log2()
    :flag(false, chance) => (F64(chance.total) / F64(chance.total - chance.weight)).log2()
  }
}

fn check_events(events: [Event]) {
  encoded = encode(events)
  expect F64(8 * encoded.size) <= events.map(ideal_bits).sum() + 8.01

  var decoder = Decoder.new(encoded)
  for event in events {
    match event {
      :choice(value, choices) => expect decoder.choice(choices) == Int(value) % choices
      :flag(flag, chance) => expect decoder.flag(chance) == flag
    }
  }

  expect decoder.is_at_end()
}

test "fractions, worked by hand" {
  expect encode([]) == [0]
  expect encode([:choice(1, 2)]) == [0x80]
  expect encode([:choice(2, 3), :choice(0, 2)]) == [0xab]  // The first 256th that's past 2/3.
  expect encode([:flag(false, Chance { weight: 1, total: 4 })]) == [0x40]
}

test "events read back, and cost at most a byte more than their information" (events: List<Event>) {
  check_events(events)
}

test "long streams of very likely and very unlikely events read back" (seed: u32) {
  var rng = random.new(seed)
  check_events(List.filled_by(500, _ => {
    total = rng.between(2, 1 << rng.between(1, 32))
    edge = if rng.chance(0.5) { 1 } else { total - 1 }
    match rng.below(3) {
      0 => Event.choice(u32(rng.below(total)), total)
      1 => Event.choice(u32(edge), total)
      else => Event.flag(rng.chance(0.5), Chance { weight: edge, total })
    }
  }))
}

// The middle third always holds 1/2, so the bytes are 7f ff ff… until the last third passes it.
test "a carry runs back through many bytes" {
  middles = List.filled(30, Event.choice(1, 3))
  expect encode(middles + [Event.choice(0, 3)]).starts_with([0x7f, 0xff, 0xff, 0xff])
  expect encode(middles + [Event.choice(2, 3)]).starts_with([0x80, 0, 0, 0])
  check_events(middles + [Event.choice(2, 3)])
}

test "bytes that no encoder writes are refused" {
  expect Decoder.new([]) fails Invalid {}
  expect Decoder.new([0xff; 8]) fails Invalid {}
  expect not Decoder.new([0, 0]).is_at_end() and not Decoder.new([1]).is_at_end()

  var too_short = Decoder.new([0])
  expect too_short.choice(1000) fails Invalid {}

  // Rounding leaves a sliver at the top of the interval that no value owns.
  var in_sliver = Decoder.new([0xff, 0xff, 0xff, 0xff, 0xff, 0xff, 0xff, 0xfe])
  expect in_sliver.choice(4) fails Invalid {}
}

test "moves are refused if they run past the end, or fall in the sliver that no value owns" {
  var moves = List.filled(200, u32(0)), odds = RepeatOdds {}
  var too_short = Decoder.new([0x5a, 0x5a])
  expect too_short.choice(2) == 0
  expect too_short.read_moves(edit moves, each(1, 9), edit odds) fails Invalid {}

  // This leaves the offset at the very top of a range of 2^63 - 1, and so of the 2^62 for a switch.
  top: List<u8> = [0x7f, 0xff, 0xff, 0xff, 0xff, 0xff, 0xff, 0xfe]
  var in_sliver = Decoder.new(top)
  odds = RepeatOdds {}
  expect in_sliver.choice(2) == 0
  expect in_sliver.read_moves(edit moves[..1], 3, edit odds) fails Invalid {}
}

// Moves in runs that are nearly all repeats, nearly none, or in between. With a large `total`, they
// stand for the end of a huge deck, where one flag can settle several bytes.
data MoveRecipe { others: Others, weight: u32, total: u32, size: u16, seed: u32 }

fn MoveRecipe.odds(self) -> RepeatOdds {
  total = 2 + Int(@total) % ((1 << 32) - 1000)
  RepeatOdds { weight: 1 + Int(@weight) % (total - 1), total }
}

fn MoveRecipe.moves(self) -> List<u32> {
  var rng = random.new(@seed)
  repeat_chance = [0.01, 0.5, 0.99][rng.below(3)]
  List.filled_by(@size % 700, _ => {
    if rng.chance(repeat_chance) { return 0 }
    u32([1, @others, rng.between(1, @others)][rng.below(3)])
  })
}

fn check_moves(recipe: MoveRecipe) {
  (moves, others) = (recipe.moves(), recipe.others)
  var expected = reference.Encoder.new(), weight = recipe.odds().weight
  expected.put_choice(1, 3)
  for i, move in moves {
    expected.put_flag(move == 0, weight, recipe.odds().total + i)
    if move == 0 { weight += 1 } else { expected.put_choice(move - 1, others) }
  }

  var encoder = Encoder.new(), odds = recipe.odds()
  encoder.put_choice(1, 3)
  encoder.put_moves(moves[..moves.size / 3], others, edit odds)
  encoder.put_moves(moves[moves.size / 3..], others, edit odds)
  encoded = encoder.finish()
  expect encoded == expected.finish()

  var decoder = Decoder.new(encoded), decoded = List.filled(moves.size, u32(7))
  odds = recipe.odds()
  expect decoder.choice(3) == 1
  decoder.read_moves(edit decoded[..moves.size / 2], others, edit odds)
  decoder.read_moves(edit decoded[moves.size / 2..], others, edit odds)
  expect decoded == moves and decoder.is_at_end()
}

test "moves are coded as their flags and choices would be" (recipe: MoveRecipe) {
  check_moves(recipe)
}

test "moves are coded rightly at the end of the listed divisors, and of the largest deck" {
  others = each(1, 2, 255, 257, 1024, 1025, 5_000_000, (1 << 32) - 2)
  for total in [0, 500, 1022, 70_000, (1 << 32) - 1001] {
    for seed in 0..4 {
      check_moves(MoveRecipe { others, weight: 0, total: u32(total), size: 699, seed: u32(seed) })
    }
  }
}

// Each choice is the one that holds 1/2, so the bytes are 7f ff ff… until the end rounds them up.
test "a carry runs back past the bytes that were flushed" {
  (half, wide) = (concat([[0x80], List.filled(7000, u8(0))]), 4_000_000_007)
  var decoder = Decoder.new(half), events = List<Event>()
  for _ in 0..1500 { events.push(:choice(u32(decoder.choice(wide)), wide)) }
  encoded = encode(events)
  expect encoded.size > 5000 and encoded[..5000] == half[..5000]
  check_events(events)
}
