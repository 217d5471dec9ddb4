test "a file is its header, its contents and its checksum" {
  file = seal("hi")
  expect file[..14] == ['R', 'I', 'F', 1, 2, 0, 0, 0, 0, 0, 0, 0, 'h', 'i']
  expect file[14..] == crc.crc32c(0, file[..14]).le_bytes()
}

// Earlier programs refuse a file unless it starts with "RIF" and 1.
test "a chained file differs only in its version and its checksum" {
  file = seal("hi", :chained)
  expect file[..14] == ['R', 'I', 'F', 2, 2, 0, 0, 0, 0, 0, 0, 0, 'h', 'i']
  expect file[14..] == crc.crc32c(0, file[..14]).le_bytes()
}

test "opening undoes sealing" (contents: List<u8>, kind: Kind) {
  file = seal(contents, kind)
  expect open(file) == contents and kind_of(file) == kind
}

test "a changed version is refused, even if it's the other kind's" {
  var file = seal("hello", each(Kind.all))
  sealed_version = file[3]
  for version in 0..=255 {
    if version == sealed_version { continue }
    file[3] = u8(version)
    if version is 1 | 2 {
      expect open(file) fails :bad_checksum
    } else {
      expect open(file) fails :not_packed
    }
  }
}

test "each kind of damage is named" {
  file = seal("hello", each(Kind.all))
  for size in 0..file.size { expect open(file[..size]) fails :cut_short }
  expect open(concat([file, "!"])) fails :too_long
  expect open("1 2 3\n") fails :not_packed
  expect open(file.replace("hello", "jello")) fails :bad_checksum
}
