// The outside of a packed file, which shows whether it arrived whole.
//
//   4 bytes   "RIF" and the format's version, which is 1 for plain decks and 2 for chained ones
//   8 bytes   the size of the contents
//   the contents
//   4 bytes   the CRC-32C of all that comes before
//
// Numbers are little-endian. With the size, a file that's cut short is caught for certain, where a
// checksum alone could match by chance. The checksum covers the version, so damage can't change a
// file's kind, and programs from before there were chains refuse any version but 1.

must not panic

import crc
import ./chain { Kind }

pub const magic_size = 4
const header_size = 12
const checksum_size = 4
pub const overhead = header_size + checksum_size

pub table Damage | message: LogLine {
  not_packed     | "the input isn't a packed file, or its start is damaged"
  cut_short      | "the packed file is cut short, or its header is damaged"
  too_long       | "the packed file has extra bytes, or its header is damaged"
  bad_checksum   | "the packed file is damaged: its checksum is wrong"
}

table magic(kind: Kind) -> [u8; magic_size] {
  :plain   => ['R', 'I', 'F', 1]
  :chained => ['R', 'I', 'F', 2]
}

// What a file says that it is. Only `open` shows whether to believe it.
pub fn kind_of(file: [u8]) -> Kind {
  if file.starts_with(magic(:chained)) { :chained } else { :plain }
}

// Whether a file that starts with these bytes is a packed one, though it may be damaged further on.
pub fn is_packed_start(start: [u8]) -> Bool {
  claim every file: List<u8> {
    if is_sealed(file) and start == file[..magic_size] { result }
  }

  start == magic(:plain)[..] or start == magic(:chained)[..]
}

pub fn seal(take contents: List<u8>, kind: Kind = :plain) -> List<u8> {
  claim is_sealed(result) and contents_of(result) == old contents and kind_of(result) == kind

  var header = copy magic(kind)[..]
  header.put_le64(u64(contents.size))
  contents.replace_range(0, 0, header)
  contents.put_le32(crc.crc32c(0, contents))
  contents
}

// Returns the contents.
pub fn open(file: [u8]) -> [u8] fails Damage {
  claim succeeds == is_sealed(file)
  claim if succeeds { result == contents_of(file) }

  if not magic(kind_of(file)).starts_with(file.first_items(magic_size)) { fail :not_packed }
  end = file.size - checksum_size
  if end < header_size { fail :cut_short }

  stated_size = file.load_le64(magic_size)
  if stated_size > u64(end - header_size) { fail :cut_short }
  if stated_size < u64(end - header_size) { fail :too_long }
  if file.load_le32(end) != crc.crc32c(0, file[..end]) { fail :bad_checksum }
  file[header_size..end]
}

pub spec fn is_sealed(file: [u8]) -> Bool {
  end = file.size - checksum_size
  end >= header_size
    and (file[..magic_size] == magic(:plain)[..] or file[..magic_size] == magic(:chained)[..])
    and file.load_le64(magic_size) == end - header_size
    and file.load_le32(end) == crc.crc32c_of(0, file[..end])
}

pub spec fn contents_of(file: [u8]) -> [u8] {
  require file.size >= overhead

  file[header_size..file.size - checksum_size]
}

pub proof fn a_cut_file_is_refused(file: [u8], size: Int) {
  require is_sealed(file), 0 <= size < file.size
  claim not is_sealed(file[..size])
}

pub proof fn a_lengthened_file_is_refused(file: [u8], extra: [u8]) {
  require is_sealed(file), extra.size > 0
  claim not is_sealed(file + extra)
}

pub proof fn a_changed_byte_is_refused(file: [u8], at: Int, byte: u8) {
  require is_sealed(file), 0 <= at < file.size, byte != file[at]
  claim not is_sealed(file.with_item_at(at, byte))

  end = file.size - checksum_size
  if at < end { crc.crc32c_shows_change(0, file[..end], at, byte) }
}
