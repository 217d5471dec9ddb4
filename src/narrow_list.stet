// A list of numbers that takes only as many bits for each as the highest needs.

pub type NarrowList { pub readonly size: Size, pub readonly highest: u32, bytes: List<u8> }

pub simd fn NarrowList.of(numbers: [u32]) -> NarrowList {
  var highest: u32 = 0
  for number in numbers { highest = max(highest, number) }

  // Each number is written with the unfinished byte before it, as a whole word.
  width = highest.bit_width()
  var bytes = List.filled(numbers.size * width / 8 + 8, u8(0)), word: u64 = 0
  for i, number in numbers {
    spare = (i * width) % 8
    word |= u64(number) << spare
    bytes.store_le64(i * width / 8, word)
    word >>= (spare + width) & 56
  }

  NarrowList { size: numbers.size, highest, bytes }
}

pub fn NarrowList.numbers(self) -> List<u32> {
  width = @highest.bit_width()
  (bytes, mask) = (@bytes[..], (u64(1) << width) - 1)
  List.filled_by(@size, i => u32((bytes.load_le64(i * width / 8) >> ((i * width) % 8)) & mask))
}
