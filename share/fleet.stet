// The fleet file, which is a JSON object that gives each server's name its HOST:PORT.
import error
import settings
import system

pub data Server { name: Text, address: settings.Peer }

// What a fleet file holds. Read it inside `settings.load`, so that it may name hosts.
pub type Addresses = Map<Text, system.Setting>

pub fn servers_of(addresses: Addresses) -> List<Server> {
  claim if succeeds { result.map(server => server.name) == addresses.keys() }

  if addresses.is_empty() { fail error.other("the fleet file lists no servers") }

  var servers = List<Server>()
  for name, text in addresses {
    if name.is_blank() { fail error.other("a server in the fleet file has no name") }
    address = settings.parse_peer(text) else fail error.other("{name}'s address isn't HOST:PORT")
    servers.push(Server { name, address })
  }

  servers
}
