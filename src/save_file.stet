// The file that `--save` names.
import file_changes
import io
import ./saved { NotACount, SavedCount }

// Only `open` makes one, so a file that isn't a saved count is never replaced.
pub type SaveFile { pub readonly path: Path, seen: file_changes.Snapshot }

pub fn open(path: Path) -> SaveFile fails io.Error | NotACount {
  stat = io.stat(path) else return SaveFile { path, seen: file_changes.Snapshot { bytes: none } }

  // Reading a pipe or a terminal could wait for ever.
  if stat.kind is not :file { fail NotACount { reason: "it isn't a regular file" } }

  seen = file_changes.snapshot(path)
  if seen.bytes is some(bytes) { _ = saved.decode(bytes) }
  SaveFile { path, seen }
}

// Fails if something else has made or changed the file since it was opened.
pub fn SaveFile.replace(self, count: SavedCount) fails io.Error {
  @seen.replace_if_unchanged(@path, saved.encode(count))
}
