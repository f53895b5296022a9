// The conversation with one server in one round.
import cores
import error
import json
import net
import tasks
import /share/exact_json
import /share/fleet { Server }
import /share/protocol { LinkLog, Reply, Request, Start, State }
import ./json_errors
import ./lines { Reader, TooLong }
import ./names
import ./snapshot { Piece }

pub type Mebibytes = Int where 1 <= it <= 100_000

// `timeout` is for each step, and `max_reply` is for each line, without its line break.
pub data Limits { timeout: Duration, max_reply: Mebibytes }

// Why a server didn't answer.
pub type Trouble =
  | not_asked(reason: Text)
  | unreachable(reason: Text)
  | silent
  | hung_up
  | too_long(limit: Mebibytes)
  | garbled(reason: Text)
  | gave_up(reason: Text)
  | impostor(answered: Text)
  | stale
  | canceled

// The server gave its state, but its logs of the links from these senders didn't come in time. That
// is no Trouble, since it can't show which end of a link is at fault.
pub data LateLogs { senders: List<Text> }

// Starts the round at this server, and collects its piece. The state goes to `on_state` as soon as
// it comes, since the rest of the piece may never follow.
pub fn collect(server: Server, round: Str, limits: Limits, on_state: fn(State)) -> Piece
    fails Trouble | LateLogs {
  // A piece is what the server sent. No log is dropped, replaced or kept under another link.
  claim if succeeds {
    any next_reply returned :state(state) { identical(state, result.state) }
  }

  claim if succeeds {
    every next_reply returned reply {
      if reply is :log(log) { result.logs.get(log.from) == log }
    }
  }

  claim if succeeds {
    every from, log in result.logs { log.from == from and result.state.received.has(from) }
  }

  // Once the state has come, running out of time is never held against the server.
  claim if fails Trouble.silent { next_reply never returned _ }

  connection = open(server, round, limits.timeout) catch e { fail trouble_of(e) }
  var reader = Reader()
  state = match take next_reply(connection, edit reader, limits) {
    :state(first) => first
    :log(_) => fail Trouble.garbled("a log came before the state")
    :gave_up(notice) => fail Trouble.gave_up(notice.reason)
  }

  // Any other state says nothing of this server's links, or of whether it has sent its markers, so
  // it mustn't reach `on_state`. This can't be left to `snapshot.assemble`, which checks the same,
  // since a round with a missing server or a late log never gets that far.
  if state.server != server.name { fail Trouble.impostor(state.server) }
  if state.round != round { fail Trouble.stale }
  on_state(state)

  // The logs come in any order, as their links' markers arrive.
  var logs = Map<Text, LinkLog>()
  while logs.size < state.received.size {
    reply = next_reply(connection, edit reader, limits) catch :silent {
      fail LateLogs { senders: state.received.keys().filter(from => not logs.has(from)) }
    }

    match take reply {
      :log(log) => {
        from = copy log.from
        if logs.has(from) or not state.received.has(from) {
          fail Trouble.garbled("a log for the link from {names.show(from)} wasn't expected")
        }

        logs[from] = log
      }
      :state(_) => fail Trouble.garbled("the state came twice")
      :gave_up(notice) => fail Trouble.gave_up(notice.reason)
    }
  }

  Piece { state, logs }
}

fn open(server: Server, round: Str, timeout: Duration) -> net.Conn {
  connection = net.connect_within(server.address.host, server.address.port, timeout)
  request = json.encode(Request.start(Start { round }))
  tasks.limit_waits(timeout, () => connection.add("{request}\n"))
  connection
}

fn next_reply(connection: net.Conn, edit reader: Reader, limits: Limits) -> Reply fails Trouble {
  claim before json.decode<Reply>(line) { line.size <= limits.max_reply * 1024 * 1024 }

  has_line = tasks.limit_waits(limits.timeout, () => {
    reader.next(limits.max_reply << 20, () => connection.next())
  }) catch e {
    fail match e {
      TooLong(_) => Trouble.too_long(limits.max_reply)
      error.Error(failure) => trouble_of(failure)
    }
  }

  if not has_line { fail Trouble.hung_up }

  // A long reply is decoded on another core, so that it doesn't use up the other servers' time.
  line = reader.line()
  cores.compute(() => decode(line)) else fail Trouble.canceled
}

fn decode(line: [u8]) -> Reply fails Trouble {
  exact_json.decode<Reply>(line) catch e {
    fail Trouble.garbled(json_errors.explain(line, e) else "{e}")
  }
}

fn trouble_of(failure: error.Error) -> Trouble {
  match failure.cause {
    :timed_out => :silent
    :gone => :hung_up
    :stopped => :canceled
    :busy | :denied => :not_asked("{failure.reason}")
    else => :unreachable("{failure.reason}")
  }
}
