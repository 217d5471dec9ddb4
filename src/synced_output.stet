// Writes the text that `unpack` gives, and syncs a large file as it grows.

part of main

// An unpacked file is synced each time that it has grown by this much.
const default_sync_bytes = 4 << 20

// Links, pipes and devices are left to `save_or_print`, as is explaining a path that's no good.
fn write_text(output: Path?, sync_bytes: Size) {
  if output is some(path) and is_regular_file_or_new(path) {
    save_text(path, sync_bytes)
  } else {
    io.save_or_print(output, add => unpack_text.write_text(add))
  }
}

fn is_regular_file_or_new(path: Path) -> Bool {
  stat = io.stat_no_follow(path) catch _ { return false }
  stat is none or stat?.kind == :file
}

// A sync that takes longer than this holds up the decoder.
const slow_sync = 10ms

// Syncs as it goes, so that the disk works while the decoder does, and the last sync is short.
fn save_text(path: Path, sync_bytes: Size) {
  file_changes.save_by_writer(path, out => {
    var synced = 0, interval = sync_bytes
    unpack_text.write_text(piece => {
      out.add(piece)
      if out.position() - synced < interval { return }

      start = Clock.monotonic()
      out.sync()
      synced = out.position()
      if Clock.monotonic() - start > slow_sync { interval *= 2 }
    })
  })
}
