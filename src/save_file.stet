// The file that `--save` names.
import cli
import file_changes
import io
import tasks
import ./saved { SavedCount }
import ./saved_json { NotACount }

// Only `open` makes one, so a file that isn't a saved count is never replaced.
pub type SaveFile {
  pub readonly name: cli.File,
  seen: file_changes.Snapshot,
  turn: Turn,
  wait_left: Duration,
}

// Other runs wait until a held file is dropped. One that can't be locked, as when it's read-only,
// doesn't stop the count, but is never replaced.
type Turn = no_file | held(io.File) | refused(io.Error)

// `count` is what's in the file, so it's none only if there's no file yet.
pub data Opened { file: SaveFile, count: SavedCount? }

// Another run had the file for all of the time that this one may wait.
pub data InUse { name: cli.File }

// Waits for any other run that's saving to this file. Otherwise two runs could compare with the
// same saved count, and one would report a change that the file had already moved past.
pub fn open(name: cli.File, wait: Duration) -> Opened fails io.Error | NotACount | InUse {
  // What may be replaced has been read as a saved count, and that's the count that's given.
  claim if succeeds and result.file.seen.bytes is some(bytes) {
    result.count is some(count) and any saved_json.decode(source) returned decoded {
      source == bytes and identical(decoded, count)
    }
  }

  path = name.path()
  deadline = Clock.monotonic() + wait

  // A first count may be making the file. Its count is then the one to compare with and replace.
  if io.stat(path) is none { wait_for_save(name, deadline) }
  stat = io.stat(path) else {
    nothing = file_changes.Snapshot { bytes: none }
    file = SaveFile { name, seen: nothing, turn: :no_file, wait_left: time_to(deadline) }
    return Opened { file, count: none }
  }

  // Reading a pipe or a terminal could wait for ever.
  if stat.kind is not :file { fail NotACount { reason: "it isn't a regular file" } }

  turn = Turn.held(lock(name, deadline)) catch io.Error(e) { Turn.refused(e) }

  // A first count that began before the file was made has no lock on it, and may be stuck in its
  // save. Without this, a run would only find that out after it had counted and printed.
  if turn is :held(_) { wait_for_save(name, deadline) }
  wait_left = time_to(deadline)

  seen = file_changes.snapshot(path)
  count = if seen.bytes is some(bytes) { some(saved_json.decode(bytes)) } else { none }
  Opened { file: SaveFile { name, seen, turn, wait_left }, count }
}

fn time_to(deadline: MonotonicTime) -> Duration { max(deadline - Clock.monotonic(), 0s) }

// The run that we waited for may have put a new file at this name, with a lock of its own.
fn lock(name: cli.File, deadline: MonotonicTime) -> io.File fails io.Error | InUse {
  path = name.path()
  loop {
    file = io.open_to_write(path, create: false, durable: false)

    // Unlike `lock(wait)`, this says on standard error what a long wait is for.
    tasks.limit_waits(time_to(deadline), () => file.lock()) catch e {
      if e.reason is :busy | :canceled { fail InUse { name } }
      fail e
    }

    if io.stat(path) is some(now) and now.is_same_file(file.stat()) { return file }
  }
}

// Each save holds the turn that `io.update` takes, whether or not there's a file to lock. This
// waits for that turn, and reads and changes nothing. Any other trouble is left for the save to
// report.
fn wait_for_save(name: cli.File, deadline: MonotonicTime) fails InUse {
  claim io.update never returned _

  path = name.path()
  io.update(
    path,
    max_bytes: 0,
    wait: time_to(deadline),
    _ => fail io.error(path, :canceled),
  ) catch e {
    if e.reason is :busy { fail InUse { name } }
  }
}

// Fails if something else has made or changed the file since it was opened, and with InUse if a
// first count has been saving for all that's left of the wait.
pub fn SaveFile.replace(self, count: SavedCount) fails io.Error | InUse {
  path = @name.path()
  {
    if @turn is :refused(e) { fail e }
    io.update(path, wait: @wait_left, bytes => {
      if bytes != @seen.bytes { fail io.error(path, :changed) }
      saved_json.encode(count).into_bytes()
    })
  } catch io.Error { reason: :busy, .. } {
    fail InUse { name: @name }
  }
}
