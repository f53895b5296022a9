// Runs the real command against drawn fleets, and checks which servers and links it names.
import tasks
import server/scenarios {
  CommandResult, heal_network, host, main_host, run_command, wait, write_file,
}
import /share/protocol { Flow, GaveUp, LinkLog, Reply, State }
import ./helpers/command { stalled }
import ./helpers/scripted { Answer, fleet_file, lines_of, set_answers, set_delay_at, with_servers }

type Name = east | west | north | south

// What a server does in every round. A sound one sends a log for each marker that reaches it.
// Only one that gives its own state for the round has sent its markers.
table Conduct | gives_state: Bool | trouble: Str {
  sound       | true              | ""
  down        | false             | "connection refused"
  silent      | false             | "it didn't answer in time"
  hangs_up    | true              | "it hung up before its piece was complete"
  gives_up    | true              | "it gave up the round (busy)"
  repeats     | true              | "its reply made no sense (the state came twice)"
  stale       | false             | "it answered for another round"
  impostor    | false             | "staging answered at its address"
  long_state  | false             | "its reply is longer than 1 MiB (see --max-reply)"
  long_log    | true              | "its reply is longer than 1 MiB (see --max-reply)"
}

type Wire = open | blocked | absent

// `wires` has the link that comes to this server from each of the others.
data Node {
  conduct: Conduct,
  is_left_out: Bool,
  is_reached_late: Bool,  // in the first round only
  is_slow_to_reply: Bool,
  wires: [Wire; 4],
}

data Plan { nodes: [Node; 4] }

// Each lag is within the timeout, but a server with both answers after its peers have timed out.
const timeout = 3s
const connect_lag = 1s  // TCP tries a lost connection again after this long.
const reply_lag = 2500ms

fn Plan.node(self, name: Name) -> Node { @nodes[Int(name)] }

fn Plan.wire(self, from: Name, to: Name) -> Wire {
  if from == to { :absent } else { @node(to).wires[Int(from)] }
}

fn Plan.senders(self, to: Name) -> List<Name> {
  Name.all.filter(from => @wire(from, to) is not :absent)
}

fn Plan.receivers(self, from: Name) -> List<Name> {
  Name.all.filter(to => @wire(from, to) is not :absent)
}

// The senders whose markers never reach this server.
fn Plan.awaited(self, to: Name) -> List<Name> {
  @senders(to).filter(from => @wire(from, to) is :blocked or not @node(from).conduct.gives_state)
}

fn Plan.listed(self) -> List<Name> { Name.all.filter(name => not @node(name).is_left_out) }

fn unused_links(peers: [Name]) -> Map<Text, Flow> {
  Map.of(peers, peer => ("{peer.name}", Flow { last: 0, units: Map() }))
}

fn Plan.replies(self, name: Name) -> List<Reply> {
  conduct = @node(name).conduct
  state = Reply.state(State {
    round: if conduct is :stale { "old" } else { "ROUND" },
    server: if conduct is :impostor { "staging" } else { name.name },
    stocked: Map(),
    held: Map(),
    sold: Map(),
    sent: unused_links(@receivers(name)),
    received: unused_links(@senders(name)),
  })

  logs = @senders(name).filter(from => not @awaited(name).has(from)).map(from => {
    Reply.log(LinkLog { round: "ROUND", from: from.name, last_sent: 0, transfers: [] })
  })

  match conduct {
    :sound | :stale | :impostor => [state] + logs
    :down | :silent | :long_state => []
    :hangs_up | :long_log => [state]
    :gives_up => [state, :gave_up(GaveUp { reason: "busy" })]
    :repeats => [state, state]
  }
}

fn Plan.set_up(self, name: Name) {
  node = @node(name)
  var text = lines_of(@replies(name))
  if node.conduct is :long_state | :long_log { text.add(" ".repeat(1_048_577)) }
  set_answers(name.name, [Answer { text, hangs_up: node.conduct is :hangs_up }])

  if node.conduct is :down { host(name.name).kill() }
  if node.is_slow_to_reply { set_delay_at(name.name, reply_lag) }
  if node.is_reached_late { host(name.name).block_traffic_to(main_host()) }
}

// The rest of the model says what the command should print, from the rules in NOTES.md.

// A server with no incoming link has given its whole piece with its state, whatever it does next.
fn Plan.is_at_fault(self, name: Name) -> Bool {
  conduct = @node(name).conduct
  conduct is not :sound and not (conduct.gives_state and @senders(name).is_empty())
}

fn Plan.missing_lines(self) -> List<Text> {
  @listed()
    .filter(name => @is_at_fault(name))
    .map(name => "{name.name} is missing: {@node(name).conduct.trouble}")
}

fn Plan.stalled_lines(self) -> List<Text> {
  answered = [Name.east, :north, :south, :west].filter(name => {
    @listed().has(name) and not @is_at_fault(name)
  })

  answered.flat_map(from => {
    answered.filter(to => @awaited(to).has(from)).map(to => stalled(from.name, to.name))
  })
}

fn Plan.left_out_lines(self, heard: [Name]) -> List<Text> {
  linked = Set.of(heard.flat_map(name => @receivers(name) + @senders(name))).keys()
  linked.filter(name => @node(name).is_left_out).map(name => {
    "{name.name} is missing: it has links to the fleet, but isn't in the fleet file"
  })
}

fn Plan.answering(self) -> List<Name> { @listed().filter(name => @node(name).conduct.gives_state) }

fn Plan.reply_time(self, name: Name) -> Duration {
  node = @node(name)
  reached = if node.is_reached_late { connect_lag } else { 0s }
  if node.is_slow_to_reply and node.conduct is not :down { reached + reply_lag } else { reached }
}

// The servers whose states come before any trouble can end a round.
fn Plan.heard_early(self) -> List<Name> {
  spoilers = @listed().filter(name => @is_at_fault(name) and @node(name).conduct is not :silent)
  first_trouble = min(spoilers.map(name => @reply_time(name)).min() else timeout, timeout)
  @answering().filter(name => @reply_time(name) < first_trouble)
}

fn lines_of_round(stderr: Str, round: Int) -> List<Text> {
  stderr.lines()
    .filter_map(line => line.strip_prefix("stockcount: round {round}: "))
    .map(line => "{line}")
}

// Starts the servers, takes a count of two rounds, and passes it to `check`.
fn with_count(plan: Plan, check: fn(CommandResult)) {
  with_servers(Name.all.map(name => name.name), () => {
    write_file("fleet", fleet_file(plan.listed().map(name => name.name)))
    for name in Name.all { plan.set_up(name) }
    (count, _) = tasks.all(
      () => run_command("fleet --rounds 2 --timeout {timeout} --max-reply 1"),
      () => {
        wait(connect_lag / 2)
        heal_network()
      },
    )

    check(count)
  })
}

test "in any fleet, each missing server and stalled link is named, and no other" (plan: Plan)
    with scenarios {
  with_count(plan, count => {
    due = plan.missing_lines() + plan.left_out_lines(plan.answering()) + plan.stalled_lines()
    expect lines_of_round(count.stderr, 2) == due

    // An earlier round may end before it knows all of that, but says nothing else.
    early = lines_of_round(count.stderr, 1)
    expect early.filter(line => not due.has(line)) == []
    expect Set.of(early).size == early.size
    expect early.is_empty() == due.is_empty()
    expect plan.left_out_lines(plan.heard_early()).all(line => early.has(line))
    early_links = plan.stalled_lines().filter(line => early.has(line))
    expect early.last_items(early_links.size) == early_links

    expect count.exit_code
      == if plan.listed().is_empty() { 2 } else if due.is_empty() { 0 } else { 3 }
    expect count.stdout.is_empty() == (count.exit_code != 0)
  })
}

// West waits for east. North has no links, and would be the last to time out.
test "a wait that shows what is wrong ends an early round at once" with scenarios {
  (is_left_out, line) = each(
    (false, stalled("east", "west")),
    (true, "east is missing: it has links to the fleet, but isn't in the fleet file"),
  )
  alone = Node {
    conduct: :sound,
    is_left_out: false,
    is_reached_late: false,
    is_slow_to_reply: false,
    wires: [:absent; 4],
  }

  east = Node { ..alone, is_left_out }
  west = Node { ..alone, wires: [:blocked, :absent, :absent, :absent] }
  north = Node { ..alone, conduct: :silent, is_reached_late: true }

  with_count(Plan { nodes: [east, west, north, alone] }, count => {
    expect lines_of_round(count.stderr, 1) == ["{line}"]
    expect lines_of_round(count.stderr, 2).has("north is missing: it didn't answer in time")
  })
}
