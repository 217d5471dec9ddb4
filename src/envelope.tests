test "the layout" {
  file = seal("hi")
  expect file[..14] == ['R', 'I', 'F', 1, 2, 0, 0, 0, 0, 0, 0, 0, 'h', 'i']
  expect file[14..] == crc.crc32c(0, file[..14]).le_bytes()
}

test "opening undoes sealing" (contents: List<u8>) { expect open(seal(contents)) == contents }

test "each kind of damage is named" {
  file = seal("hello")
  for size in 0..file.size { expect open(file[..size]) fails :cut_short }
  expect open(concat([file, "!"])) fails :too_long
  expect open("1 2 3\n") fails :not_packed
  expect open(file.replace("hello", "jello")) fails :bad_checksum
}
