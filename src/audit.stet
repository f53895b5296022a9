// Finds where units appeared or vanished, by balancing the books of each server and each link.
import ./selection { Selection }
import ./snapshot { Link, Piece, Snapshot }
import ./tally { Tally, units_carried, units_in }

// Each server and each link has a Tally of its gains. A gain is above zero if units appeared there,
// and below zero if they vanished.
pub type Audit { pub readonly servers: Map<Text, Tally>, pub readonly links: Map<Link, Tally> }
  // Products whose books balance are left out.
  claim every _, gains in @servers { gains.has_no_zeros() }
  claim every _, gains in @links { gains.has_no_zeros() }

pub type Place = server(Text) | link(Link)
pub data Finding { product: Text, place: Place, gain: i128 }

// What a server has or has passed on, less all that it was given.
pub spec fn server_gain(piece: Piece, product: Str) -> Int {
  units_in(piece.state.held, product)
    + units_in(piece.state.sold, product)
    + piece.state.sent.values().sum(flow => units_in(flow.units, product))
    - piece.state.received.values().sum(flow => units_in(flow.units, product))
    - units_in(piece.state.stocked, product)
}

pub spec fn units_sent(pieces: Map<Text, Piece>, from: Str, to: Str, product: Str) -> Int {
  sender = pieces.get(from) else return 0
  flow = sender.state.sent.get(to) else return 0
  units_in(flow.units, product)
}

pub spec fn units_arrived(receiver: Piece, from: Str, product: Str) -> Int {
  flow = receiver.state.received.get(from) else return 0
  log = receiver.logs.get(from) else return 0
  units_in(flow.units, product) + units_carried(log.transfers, product)
}

// What came out of a link or is still in it, less what went in.
pub spec fn link_gain(pieces: Map<Text, Piece>, from: Str, to: Str, product: Str) -> Int {
  receiver = pieces.get(to) else return 0
  units_arrived(receiver, from, product) - units_sent(pieces, from, to, product)
}

// A server or a link that isn't in the fleet has no gains.
pub spec fn gain_at(snapshot: Snapshot, place: Place, product: Str) -> Int {
  match place {
    :server(server) => if snapshot.pieces.get(server) is some(piece) {
      server_gain(piece, product)
    } else {
      0
    }
    :link(link) => link_gain(snapshot.pieces, link.from, link.to, product)
  }
}

pub spec fn books_balance(snapshot: Snapshot, selection: Selection) -> Bool {
  every place: Place {
    every product: Text {
      not selection.shows(product) or gain_at(snapshot, place, product) == 0
    }
  }
}

pub spec fn Audit.gain(self, place: Place, product: Str) -> Int {
  match place {
    :server(server) => if @servers.get(server) is some(gains) { gains.units(product) } else { 0 }
    :link(link) => if @links.get(link) is some(gains) { gains.units(product) } else { 0 }
  }
}

pub spec fn times_listed(findings: [Finding], place: Place, product: Str) -> Int {
  findings.count(finding => finding.place == place and finding.product == product)
}

// Each place where a product's books don't balance is listed once, and nothing else is.
pub spec fn are_findings_of(findings: [Finding], snapshot: Snapshot) -> Bool {
  every finding in findings {
    finding.gain != 0 and finding.gain == gain_at(snapshot, finding.place, finding.product)
  }
    and every place: Place {
      every product: Text {
        times_listed(findings, place, product) == Int(gain_at(snapshot, place, product) != 0)
      }
    }
}

pub fn Audit.new(snapshot: Snapshot) -> Audit {
  claim every place: Place {
    every product: Text {
      result.gain(place, product) == gain_at(snapshot, place, product)
    }
  }

  claim every server: Text { result.servers.has(server) == snapshot.pieces.has(server) }
  claim every server, gains in result.servers {
    every product: Text {
      gains.units(product) == server_gain(snapshot.pieces[server], product)
    }
  }

  claim every to, piece in snapshot.pieces {
    every from, _ in piece.state.received { result.links.has(Link { from, to }) }
  }

  claim every link, gains in result.links {
    every product: Text {
      gains.units(product) == link_gain(snapshot.pieces, link.from, link.to, product)
    }
  }

  Audit { servers: balance_servers(snapshot), links: balance_links(snapshot) }
}

fn balance_servers(snapshot: Snapshot) -> Map<Text, Tally> {
  claim every server: Text { result.has(server) == snapshot.pieces.has(server) }
  claim every server, gains in result {
    gains.has_no_zeros() and every product: Text {
      gains.units(product) == server_gain(snapshot.pieces[server], product)
    }
  }

  var servers = Map<Text, Tally>()
  for server, piece in snapshot.pieces { servers[server] = balance_server(piece) }
  servers
}

fn balance_links(snapshot: Snapshot) -> Map<Link, Tally> {
  claim every to, piece in snapshot.pieces {
    every from, _ in piece.state.received { result.has(Link { from, to }) }
  }

  claim every link, gains in result {
    gains.has_no_zeros() and every product: Text {
      gains.units(product) == link_gain(snapshot.pieces, link.from, link.to, product)
    }
  }

  var links = Map<Link, Tally>()
  for to, piece in snapshot.pieces {
    for from, _ in piece.state.received {
      links[Link { from, to }] = balance_link(snapshot, from, to)
    }
  }

  links
}

fn balance_server(piece: Piece) -> Tally {
  claim every product: Text { result.units(product) == server_gain(piece, product) }
  claim result.has_no_zeros()

  var gains = Tally()
  gains.add(piece.state.held)
  gains.add(piece.state.sold)
  for _, flow in piece.state.sent { gains.add(flow.units) }
  for _, flow in piece.state.received { gains.subtract(flow.units) }
  gains.subtract(piece.state.stocked)
  gains.without_zeros()
}

fn balance_link(snapshot: Snapshot, from: Str, to: Str) -> Tally {
  claim every product: Text {
    result.units(product) == link_gain(snapshot.pieces, from, to, product)
  }

  claim result.has_no_zeros()

  receiver = snapshot.pieces[to]
  var gains = Tally()
  gains.add(receiver.state.received[from].units)
  gains.add_transfers(receiver.logs[from].transfers)
  gains.subtract(snapshot.pieces[from].state.sent[to].units)
  gains.without_zeros()
}

// Lists the gains by product, with each product's servers before its links.
pub fn Audit.findings(self) -> List<Finding> {
  claim every finding in result {
    finding.gain != 0 and finding.gain == @gain(finding.place, finding.product)
  }

  // Each gain is listed once.
  claim every place: Place {
    every product: Text {
      times_listed(result, place, product) == Int(@gain(place, product) != 0)
    }
  }

  claim every i in 1..result.size { result[i - 1].product <= result[i].product }

  var findings = List<Finding>()
  places = @places()
  for index, at in places {
    invariant every place: Place {
      every product: Text {
        times_listed(findings, place, product)
          == if @gain(place, product) != 0 { places[..index].count_of(place) } else { 0 }
      }
    }

    findings.append(findings_at(at, @gains_at(at)))
  }

  findings.sort_by(finding => finding.product[..])
  findings
}

fn Audit.places(self) -> List<Place> {
  claim every place: Place { result.count_of(place) == Int(@has(place)) }

  servers = @servers.keys().sorted()
  links = @links.keys().sorted_by(link => (link.from[..], link.to[..]))
  prove every server: Text { servers.count_of(server) == Int(@servers.has(server)) }
  prove every link: Link { links.count_of(link) == Int(@links.has(link)) }

  server_places = servers.map(server => Place.server(server))
  prove every place: Place {
    server_places.count_of(place) == if place is :server(name) { servers.count_of(name) } else { 0 }
  }

  link_places = links.map(link => Place.link(link))
  prove every place: Place {
    link_places.count_of(place) == if place is :link(link) { links.count_of(link) } else { 0 }
  }

  server_places + link_places
}

spec fn Audit.has(self, place: Place) -> Bool {
  match place {
    :server(server) => @servers.has(server)
    :link(link) => @links.has(link)
  }
}

fn Audit.gains_at(self, place: Place) -> read Tally {
  match place {
    :server(server) => @servers[server]
    :link(link) => @links[link]
  }
}

fn findings_at(place: Place, gains: Tally) -> List<Finding> {
  claim every finding in result {
    finding.place == place and gains.sums.get(finding.product) == finding.gain
  }

  claim every other: Place {
    every product: Text {
      times_listed(result, other, product) == Int(other == place and gains.sums.has(product))
    }
  }

  gains.sums.map((product, gain) => Finding { product, place, gain })
}
