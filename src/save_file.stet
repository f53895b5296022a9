// The file that `--save` names.
import file_changes
import io
import tasks
import ./saved { NotACount, SavedCount }
import ./selection { Selection }

// Only `open` makes one, so a file that isn't a saved count is never replaced.
pub type SaveFile {
  pub readonly path: Path,
  pub readonly count: SavedCount?,  // What a save would replace, if only some products are shown.
  seen: file_changes.Snapshot,
  turn: Turn,
  wait_left: Duration,
}

// Other runs wait until a held file is dropped. One that can't be locked, as when it's read-only,
// doesn't stop the count, but is never replaced.
type Turn = no_file | held(io.File) | refused(io.Error)

// Another run had the file for all of the time that this one may wait.
pub data InUse {}

// Waits for any other run that's saving to this file. Otherwise two runs could compare with the
// same saved count, and one would report a change that the file had already moved past.
pub fn open(path: Path, selection: Selection, wait: Duration) -> SaveFile
    fails io.Error | NotACount | InUse {
  // What may be replaced has been read as a saved count.
  claim if succeeds and result.seen.bytes is some(bytes) { saved.decode(bytes) returned _ }
  claim if succeeds and result.seen.bytes is some(bytes) and not selection.names.is_empty() {
    result.count is some(count) and any saved.decode(source) returned decoded {
      source == bytes and identical(decoded, count)
    }
  }

  deadline = Clock.monotonic() + wait
  if io.stat(path) is none { wait_for_save(path, deadline) }
  stat = io.stat(path) else {
    nothing = file_changes.Snapshot { bytes: none }
    return SaveFile {
      path,
      count: none,
      seen: nothing,
      turn: :no_file,
      wait_left: time_to(deadline),
    }
  }

  // Reading a pipe or a terminal could wait for ever.
  if stat.kind is not :file { fail NotACount { reason: "it isn't a regular file" } }

  turn = Turn.held(lock(path, deadline)) catch io.Error(e) { Turn.refused(e) }
  if turn is :held(_) { wait_for_save(path, deadline) }
  wait_left = time_to(deadline)

  seen = file_changes.snapshot(path)
  count = if seen.bytes is some(bytes) { some(saved.decode(bytes)) } else { none }

  // It may be large, and a full report has no use for it.
  SaveFile {
    path,
    count: if selection.names.is_empty() { none } else { count },
    seen,
    turn,
    wait_left,
  }
}

fn time_to(deadline: MonotonicTime) -> Duration { max(deadline - Clock.monotonic(), 0s) }

// The run that we waited for may have put a new file at this name, with a lock of its own.
fn lock(path: Path, deadline: MonotonicTime) -> io.File fails io.Error | InUse {
  loop {
    file = io.open_to_write(path, create: false, durable: false)

    // Unlike `lock(wait)`, this says on standard error what a long wait is for.
    tasks.limit_waits(time_to(deadline), () => file.lock()) catch e {
      if e.reason is :busy | :canceled { fail InUse {} }
      fail e
    }

    if io.stat(path) is some(now) and now.is_same_file(file.stat()) { return file }
  }
}

// A first count has no file to lock, so all that it holds while it saves is the turn that
// `io.update` takes. This waits for that turn, and reads and changes nothing. Any other trouble is
// left for the save to report.
fn wait_for_save(path: Path, deadline: MonotonicTime) fails InUse {
  claim io.update never returned _

  io.update(
    path,
    max_bytes: 0,
    wait: time_to(deadline),
    _ => fail io.error(path, :canceled),
  ) catch e {
    if e.reason is :busy { fail InUse {} }
  }
}

// Fails if something else has made or changed the file since it was opened, and with `busy` if a
// first count has been saving for all that's left of the wait.
pub fn SaveFile.replace(self, count: SavedCount) fails io.Error {
  if @turn is :refused(e) { fail e }
  io.update(@path, wait: @wait_left, bytes => {
    if bytes != @seen.bytes { fail io.error(@path, :changed) }
    saved.encode(count).into_bytes()
  })
}
