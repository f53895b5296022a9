// A server's side of the Chandy-Lamport algorithm. Rounds may overlap, and a crash loses them.
import /share/protocol { LinkLog, State, Transfer }
import ./books { Books, Marker, Message }

// `open` has the links whose markers haven't come, and `closed` the rest, in the order they came.
pub data Recording {
  began: Moment,
  state: State,
  open: Map<Text, List<Transfer>>,
  closed: List<LinkLog> = [],
}

pub type Recorder {
  pub readonly recordings: Map<Text, Recording> = Map(),
  joined: Set<Text> = Set(),  // Kept so that a late marker doesn't start a dropped round again.
}

pub fn Recorder.new() -> Recorder { Recorder {} }

// Joins the round, unless it already has. The command or any marker may be the first to ask.
pub fn Recorder.join(edit self, edit books: Books, round: Str, now: Moment) {
  if not @joined.add(round) { return }

  state = books.cut(round)
  open = Map.of(state.received.keys(), from => (from, List<Transfer>()))
  @recordings[round] = Recording { began: now, state, open }
}

pub fn Recorder.deliver(edit self, edit books: Books, from: Str, message: Message, now: Moment) {
  match message {
    :transfer(transfer) => if books.receive(from, transfer) { @log(from, transfer) }
    :marker(marker) => {
      @join(edit books, marker.round, now)
      @close(from, marker)
    }
  }
}

fn Recorder.log(edit self, from: Str, transfer: Transfer) {
  for _, edit recording in @recordings {
    if edit recording.open.get(from) is some(transfers) { transfers.push(transfer) }
  }
}

fn Recorder.close(edit self, from: Str, marker: Marker) {
  edit recording = @recordings.get(marker.round) else return
  transfers = recording.open.swap_remove(from) else return
  recording.closed.push(LinkLog {
    round: marker.round,
    from,
    last_sent: marker.last_sent,
    transfers,
  })
}

pub fn Recorder.drop(edit self, round: Str) { _ = @recordings.swap_remove(round) }

// A round that nobody collects would otherwise log transfers forever.
pub fn Recorder.drop_older_than(edit self, cutoff: Moment) {
  @recordings.retain((_, recording) => recording.began >= cutoff)
}
