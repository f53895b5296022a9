// The file that `--save` names.
import file_changes
import io
import ./saved { NotACount, SavedCount }
import ./selection { Selection }

// Only `open` makes one, so a file that isn't a saved count is never replaced.
pub type SaveFile {
  pub readonly path: Path,
  pub readonly count: SavedCount?,  // What a save would replace, if only some products are shown.
  seen: file_changes.Snapshot,
  turn: Turn,
}

// Other runs wait until a held file is dropped. One that can't be locked, as when it's read-only,
// doesn't stop the count, but is never replaced.
type Turn = no_file | held(io.File) | refused(io.Error)

// Waits for any other run that's saving to this file. Otherwise two runs could compare with the
// same saved count, and one would report a change that the file had already moved past.
pub fn open(path: Path, selection: Selection) -> SaveFile fails io.Error | NotACount {
  // What may be replaced has been read as a saved count.
  claim if succeeds and result.seen.bytes is some(bytes) { saved.decode(bytes) returned _ }
  claim if succeeds and result.seen.bytes is some(bytes) and not selection.names.is_empty() {
    result.count is some(count) and any saved.decode(source) returned decoded {
      source == bytes and identical(decoded, count)
    }
  }

  stat = io.stat(path) else return SaveFile {
    path,
    count: none,
    seen: file_changes.Snapshot { bytes: none },
    turn: :no_file,
  }

  // Reading a pipe or a terminal could wait for ever.
  if stat.kind is not :file { fail NotACount { reason: "it isn't a regular file" } }

  turn = Turn.held(lock(path)) catch e { Turn.refused(e) }
  seen = file_changes.snapshot(path)
  count = if seen.bytes is some(bytes) { some(saved.decode(bytes)) } else { none }

  // It may be large, and a full report has no use for it.
  SaveFile { path, count: if selection.names.is_empty() { none } else { count }, seen, turn }
}

// The run that we waited for may have put a new file at this name, with a lock of its own.
fn lock(path: Path) -> io.File fails io.Error {
  loop {
    file = io.open_to_write(path, create: false, durable: false)
    file.lock()
    if io.stat(path) is some(now) and now.is_same_file(file.stat()) { return file }
  }
}

// Fails if something else has made or changed the file since it was opened.
pub fn SaveFile.replace(self, count: SavedCount) fails io.Error {
  if @turn is :refused(e) { fail e }
  @seen.replace_if_unchanged(@path, saved.encode(count))
}
