// The state that a stand-in server's tasks share. No method waits, so a count never stops the sale.
import error
import io
import json
import tasks
import /share/protocol { LinkLog, State, Units }
import ./books { Books, Message }
import ./recorder { Recorder }

const max_round_age = 10m

// Past this many unconfirmed messages, a peer is taken to be down and is passed no more stock.
const max_backlog = 100

pub const changed = tasks.Notify.new()

pub shared port Shop = Region {
  pick_product,
  sell,
  pass_on,
  outbox,
  confirm,
  deliver,
  join,
  closed_log,
  has_round,
  drop,
  drop_old_rounds,
  version,
  saved_version,
  encode,
  mark_saved,
}

// `changes` counts the edits to the books, and the first `saved` of them are on the disk.
pub type Region { books: Books, recorder: Recorder, changes: Int = 1, saved: Int = 0 }

pub fn Region.new(take books: Books) -> Region { Region { books, recorder: Recorder() } }

fn Region.touch(edit self) {
  @changes += 1
  changed.wake_all()
}

fn Region.pick_product(self) -> Text? { @books.held.keys().get(Random.below(@books.held.size)) }

fn Region.sell(edit self, product: Str) {
  @books.sell(product)
  @touch()
}

fn Region.pass_on(edit self, to: Str, product: Str, units: Units) {
  if @books.outboxes[to].size >= max_backlog { return }
  @books.pass_on(to, product, units)
  @touch()
}

fn Region.outbox(self, to: Str) -> List<Message> { @books.outboxes[to] }

fn Region.confirm(edit self, to: Str, count: Size) { @books.confirm(to, count) }

fn Region.deliver(edit self, from: Str, messages: [Message], now: Moment) fails error.Error {
  @touch()  // This comes first, since a refused transfer doesn't undo the messages before it.
  for message in messages { @recorder.deliver(edit @books, from, message, now) }
}

// Returns the state that it recorded for the round, or none if it has dropped that round.
fn Region.join(edit self, round: Str, now: Moment) -> State? {
  @recorder.join(edit @books, round, now)
  @touch()
  @recorder.recordings.get(round)?.state
}

fn Region.closed_log(self, round: Str, index: Int) -> LinkLog? {
  (try @recorder.recordings.get(round)).closed.get(index)
}

fn Region.has_round(self, round: Str) -> Bool { @recorder.recordings.has(round) }

fn Region.drop(edit self, round: Str) { @recorder.drop(round) }

fn Region.drop_old_rounds(edit self, now: Moment) {
  @recorder.drop_older_than(now - max_round_age)
  changed.wake_all()
}

fn Region.version(self) -> Int { @changes }

fn Region.saved_version(self) -> Int { @saved }

fn Region.encode(self) -> (Int, Text) { (@changes, json.encode(@books)) }

fn Region.mark_saved(edit self, version: Int) {
  @saved = version
  changed.wake_all()
}

// Saves the books whenever they've changed, until it's canceled or a save fails.
pub fn keep_saving(file: Path) {
  claim before Shop.mark_saved(version) {
    last Shop.encode returned encoded
      and encoded.0 == version
      and last io.save(_, bytes, _) returned _
      and bytes == encoded.1.bytes
  }

  while changed.wait_until(forever, () => Shop.version() > Shop.saved_version()) {
    (version, text) = Shop.encode()
    io.save(file, text)
    Shop.mark_saved(version)
  }
}

// Waits until every change so far is on the disk. Nobody may hear of one that a crash can undo.
pub fn wait_until_saved() {
  claim if succeeds {
    any Shop.version returned version {
      any Shop.saved_version returned saved { saved >= version }
    }
  }

  version = Shop.version()
  if not changed.wait_until(forever, () => Shop.saved_version() >= version) { fail NoAnswer {} }
}
