// Puts into words what spoiled a round.
import ./round { Problem }
import ./session { Trouble }
import ./snapshot { Link, Misfit }

pub fn describe(problem: Problem) -> Text {
  match problem {
    :missing(server, trouble) => describe_trouble(server, trouble)
    :unlisted(server) =>
      "{server} is missing: it has links to the fleet, but isn't in the fleet file"
    :rejected(misfit) => "rejected: {describe_misfit(misfit)}"
  }
}

fn describe_trouble(server: Str, trouble: Trouble) -> Text {
  match trouble {
    :not_asked(reason) => "{server} wasn't asked, through a fault on this machine: {reason}"
    :unreachable(reason) => "{server} is missing: {reason}"
    :silent => "{server} is missing: it didn't answer in time"
    :hung_up => "{server} is missing: it hung up before its piece was complete"
    :garbled(reason) => "{server} is missing: its reply made no sense ({reason})"
    :gave_up(reason) => "{server} is missing: it gave up the round ({reason})"
    :impostor(answered) => "{server} is missing: {answered} answered at its address"
    :stale => "{server} is missing: it answered for another round"
    :no_logs(senders) =>
      "{server} is missing: no log came in time for what it gets from {senders.join(", ")}"
    :canceled => "{server} was cut short"
  }
}

fn describe_misfit(misfit: Misfit) -> Text {
  match misfit {
    :no_piece(server) => "there's no piece from {server}"
    :not_in_fleet(server) => "{server} isn't in the fleet file"
    :wrong_server(asked, answered) => "{answered} answered at {asked}'s address"
    :wrong_round(server) => "{server} sent a piece of another round"
    :one_ended(link) => "only one end knows of {name_of(link)}"
    :no_log(link) => "there's no log for {name_of(link)}"
    :wrong_marker(link) => "the marker on {name_of(link)} doesn't match its sender's state"
    :received_before_sent(Link { from, to }, number, last_sent) =>
      "{to} received transfer {number} from {from}, which had only sent {last_sent}"
    :out_of_order(link, number) =>
      "transfer {number} is repeated or out of order on {name_of(link)}"
  }
}

fn name_of(link: Link) -> Text { "the link from {link.from} to {link.to}" }
