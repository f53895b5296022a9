import cli
import error
import io
import json
import net
import settings
import tasks
import /share/exact_json
import /share/fleet { Server }
import /share/protocol { Units }
import ./books { Books }
import ./shop { Region, Shop }
import ./wire

const max_allowance = 20

// Stands in for a regional server, to try stockcount on. It sells and passes on stock at random.
data Options {
  fleet: cli.File,             // the fleet file, as for stockcount
  name: Text,                  // this server's name in it
  listen: net.Address,         // where to listen
  data: cli.File,              // a folder to keep the books in
  stock: List<(Text, Units)>,  // what it has at its first start
  tick: Duration = 10ms,       // the time between two transfers
} where tick > 0s, "--tick has to be above zero"

Options is cli.Cli {
  fleet as "FLEET", name as "NAME", stock as "--stock PRODUCT=UNITS"
}

fn read_peers(name: Str) -> List<Server> {
  servers = fleet.servers_of(settings.load(() => {
    settings.read_json<fleet.Addresses>(cli.given<Options>().fleet.path())
  }))

  if not servers.any(server => server.name == name) {
    fail error.other("{name} isn't in the fleet")
  }

  servers.filter(server => server.name != name)
}

fn open_books(file: Path, name: Str, peers: [Text], stock: [(Text, Units)]) -> Books {
  if not io.exists(file) { return Books(name, peers, Map.of_pairs(stock)) }

  saved = exact_json.decode<Books>(io.read(file))
  if saved.name != name or Set.of(saved.outboxes.keys()) != Set.of(peers) {
    fail error.other("the saved books are another server's, or another fleet's")
  }

  saved
}

// Passes on an allowance at each tick, and sells a unit at one tick in four.
fn keep_trading(peers: [Server], tick: Duration) {
  while tasks.sleep(tick) is :woke {
    Shop.drop_old_rounds(Clock.now())
    product = Shop.pick_product() else continue
    if Random.below(4) == 0 { Shop.sell(product) }
    if peers.get(Random.below(peers.size)) is some(peer) {
      Shop.pass_on(peer.name, product, 1 + Random.below(max_allowance))
    }
  }
}

fn run(options: Options) {
  name = options.name
  peers = read_peers(name)
  folder = options.data.path()
  io.make_folders(folder)
  _lock = io.lock("{folder}/", 0s)
  file: Path = "{folder}/books.json"
  opened = open_books(file, name, peers.map(peer => peer.name), options.stock)
  listener = net.listen(options.listen.host, options.listen.port)

  with Shop = Region(opened) {
    _ = tasks.all(
      () => shop.keep_saving(file),
      () => keep_trading(peers, options.tick),
      () => tasks.each_index(peers.size, index => wire.keep_sending(name, peers[index])),
      () => tasks.workers(
        () => listener.next_client(),
        connection => {
          wire.answer(connection, name, peers) catch e {
            Log.line("region: a connection ended: {e}")
          }
        },
      ),
    )
  }
}

pub fn main() -> u8 {
  claim never uses json.decode except [exact_json.decode]

  options = cli.read<Options>("region") catch e { return cli.report(e) }
  run(options) catch e { return io.report(1, "region: {e}") }
  0
}
