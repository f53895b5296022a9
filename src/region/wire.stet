// A stand-in server's connections, to its peers and from the command that counts.
import error
import json { Json }
import net
import streams
import system
import tasks
import /share/exact_json
import /share/fleet { Server }
import /share/protocol { GaveUp, Reply, Start }
import ./books { Message }
import ./shop { Shop, changed }

const confirm_timeout = 5s
const reconnect_delay = 200ms
const confirmation = "ok"

// A connection's first line. After `link`, each line is a list of messages, and is confirmed.
type Greeting = start(Start) | link(Ends)
data Ends { from: Text, to: Text }

Greeting is Json { tag = :member("type") }

// Keeps a peer's outbox flowing, and reconnects whenever that fails.
pub fn keep_sending(name: Str, peer: Server) {
  loop {
    send_outbox(name, peer) catch _ {}  // What wasn't confirmed is still there to send again.
    if tasks.sleep(reconnect_delay) is not :woke { return }
  }
}

fn send_outbox(name: Str, peer: Server) {
  // No message leaves until it's saved.
  claim before net.Conn.add(_, _) {
    after Shop.outbox returned _ { shop.wait_until_saved returned _ }
  }

  connection = net.connect(peer.address.host, peer.address.port)
  connection.add("{json.encode(Greeting.link(Ends { from: name, to: peer.name }))}\n")
  var lines = streams.LineReader.new_fail_fast("{confirmation}\r\n".size)
  while changed.wait_until(forever, () => not Shop.outbox(peer.name).is_empty()) {
    batch = Shop.outbox(peer.name)
    shop.wait_until_saved()
    connection.add("{json.encode(batch)}\n")
    if not tasks.limit_waits(confirm_timeout, () => connection.next_line(edit lines)) { return }
    error.check(lines.line() == confirmation.bytes, "something else is at that address")
    Shop.confirm(peer.name, batch.size)
  }
}

pub fn answer(connection: net.Conn, name: Str, peers: [Server]) {
  // No message is confirmed, and no state is given, until it's saved.
  claim before net.Conn.add(_, _) {
    after Shop.deliver returned _ { shop.wait_until_saved returned _ }
      and after Shop.join returned some(_) { shop.wait_until_saved returned _ }
  }

  var lines = streams.LineReader.new(system.no_limit)
  if not connection.next_line(edit lines) { return }

  match exact_json.decode<Greeting>(lines.line()) {
    :start(start) => report_round(connection, start.round)
    :link(Ends { from, to }) => {
      error.check(to == name, "that link is to another server")
      error.check(peers.any(peer => peer.name == from), "that server isn't in the fleet")
      while connection.next_line(edit lines) {
        Shop.deliver(from, exact_json.decode<List<Message>>(lines.line()), Clock.now())
        shop.wait_until_saved()
        connection.add("{confirmation}\n")
      }
    }
  }
}

// The round is dropped once it has been reported, or as soon as the command stops waiting for it.
unique type Reporting { round: Text } cleanup Shop.drop(round)

fn report_round(connection: net.Conn, round: Str) {
  _reporting = Reporting { round }
  Net.cancel_on_close(connection, true)

  state = Shop.join(round, Clock.now()) else return give_up(connection)
  shop.wait_until_saved()
  link_count = state.received.size
  send(connection, :state(state))
  for index in 0..link_count {
    _ = changed.wait_until(forever, () => {
      Shop.closed_log(round, index) is not none or not Shop.has_round(round)
    })

    send(connection, :log(Shop.closed_log(round, index) else return give_up(connection)))
  }
}

fn give_up(connection: net.Conn) {
  send(connection, :gave_up(GaveUp { reason: "it was dropped" }))
}

fn send(connection: net.Conn, reply: Reply) { connection.add("{json.encode(reply)}\n") }
