// What can spoil a round, and how each is put into words.
import ./names { show }
import ./session { Trouble }
import ./snapshot { Link, Misfit }

// An unlisted server has a link to the fleet, but isn't in its file.
pub type Problem =
  | missing(server: Text, Trouble)
  | unlisted(server: Text)
  | stalled(Link)
  | rejected(Misfit)

pub fn describe(problem: Problem) -> Text {
  match problem {
    :missing(server, trouble) => describe_trouble(server, trouble)
    :unlisted(server) =>
      "{show(server)} is missing: it has links to the fleet, but isn't in the fleet file"
    :stalled(link) =>
      "{name_of(link)} is stalled: either server may have stopped, or the link may be blocked"
    :rejected(misfit) => "rejected: {describe_misfit(misfit)}"
  }
}

fn describe_trouble(server: Str, trouble: Trouble) -> Text {
  name = show(server)
  match trouble {
    :not_asked(reason) => "{name} wasn't asked, through a fault on this machine: {reason}"
    :unreachable(reason) => "{name} is missing: {reason}"
    :silent => "{name} is missing: it didn't answer in time"
    :hung_up => "{name} is missing: it hung up before its piece was complete"
    :too_long(limit) => "{name} is missing: its reply is longer than {limit} MiB (see --max-reply)"
    :garbled(reason) => "{name} is missing: its reply made no sense ({reason})"
    :gave_up(reason) => "{name} is missing: it gave up the round ({reason})"
    :impostor(answered) => "{name} is missing: {show(answered)} answered at its address"
    :stale => "{name} is missing: it answered for another round"
    :canceled => "{name} was cut short"
  }
}

fn describe_misfit(misfit: Misfit) -> Text {
  match misfit {
    :no_piece(server) => "there's no piece from {show(server)}"
    :not_in_fleet(server) => "{show(server)} isn't in the fleet file"
    :wrong_server(asked, answered) => "{show(answered)} answered at {show(asked)}'s address"
    :wrong_round(server) => "{show(server)} sent a piece of another round"
    :one_ended(link) => "only one end knows of {name_of(link)}"
    :no_log(link) => "there's no log for {name_of(link)}"
    :wrong_marker(link) => "the marker on {name_of(link)} doesn't match its sender's state"
    :received_before_sent(Link { from, to }, number, last_sent) =>
      "{show(to)} received transfer {number} from {show(from)}, which had only sent {last_sent}"
    :out_of_order(link, number) =>
      "transfer {number} is repeated or out of order on {name_of(link)}"
  }
}

fn name_of(link: Link) -> Text { "the link from {show(link.from)} to {show(link.to)}" }
