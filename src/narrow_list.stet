// A list of numbers that takes only as many bits for each as the highest needs.

must only panic explicitly

part proofs/narrow_list

pub type NarrowList {
  pub readonly size: Size,
  pub readonly highest: u32,
  bytes: List<u8>,
  pub readonly contents: ProofOnly<List<u32>>,
}
  claim @contents.size == @size and is_highest(@highest, @contents)
  claim @bytes.size == @size * @highest.bit_width() / 8 + 8
  claim has_fields(@bytes, @highest.bit_width(), @contents, @size)

pub simd fn NarrowList.of(numbers: [u32]) -> NarrowList {
  claim result.contents == numbers

  var highest: u32 = 0
  for i, number in numbers {
    invariant is_highest(highest, numbers[..i])

    highest = max(highest, number)
  }

  // Each number is written with the unfinished byte before it, as a whole word.
  width = highest.bit_width()
  var bytes = List.filled(numbers.size * width / 8 + 8, u8(0)), word: u64 = 0
  for i, number in numbers {
    invariant has_fields(bytes, width, numbers, i) and is_unfinished(word, bytes, i * width)

    spec (before, unfinished) = (bytes, word)
    spare = (i * width) % 8
    word |= u64(number) << spare
    bytes.store_le64(i * width / 8, word)
    proof store_adds_field(before, bytes, i * width, width, unfinished, number)
    word >>= (spare + width) & 56
  }

  NarrowList { size: numbers.size, highest, bytes, contents: proof_only(numbers) }
}

pub fn NarrowList.numbers(self) -> List<u32> {
  claim result == @contents

  width = @highest.bit_width()
  (bytes, mask) = (@bytes[..], (u64(1) << width) - 1)
  prove every i in 0..@size { field_at(bytes, i * width, width) == @contents[i] } by {
    field_reads_back(bytes, i * width, width, @contents[i])
  }

  List.filled_by(@size, i => u32((bytes.load_le64(i * width / 8) >> ((i * width) % 8)) & mask))
}

pub spec fn is_highest(highest: u32, numbers: [u32]) -> Bool {
  (every number in numbers { number <= highest }) and (highest == 0 or numbers.has(highest))
}

pub spec fn joined(pieces: [NarrowList]) -> List<u32> {
  last = pieces.last() else return []
  joined(pieces[..pieces.size - 1]) + last.contents
}

// The numbers in the order that popping the pieces gives.
pub spec fn popped(pieces: [NarrowList]) -> List<u32> {
  last = pieces.last() else return []
  last.contents + popped(pieces[..pieces.size - 1])
}
