fn check(numbers: [u32]) { expect NarrowList.of(numbers).numbers() == numbers }

test "numbers come back" (numbers: List<u32>) { check(numbers) }

test "numbers come back at every width, in just that many bits" {
  width = each(0..=32)
  highest = u32((1 << width) - 1)
  numbers = List.filled_by(24, i => [highest, 0, highest / 3][i % 3])
  check(numbers)
  expect NarrowList.of(numbers).bytes.size == 3 * width + 8
}
