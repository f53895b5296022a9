// The command line.
import cli
import system
import ./retries { Rounds }
import ./selection { Selection }
import ./session { Mebibytes }

// Takes one consistent count of the stock on a fleet of servers, while they go on selling.
pub data Options {
  fleet: cli.File,             // a JSON object that gives each server's name its HOST:PORT
  timeout: Duration = 10s,     // how long to wait for each reply from a server
  rounds: Rounds = 5,          // how many rounds to try before giving up
  max_reply: Mebibytes = 256,  // the longest line to accept from a server, in MiB
  save: cli.File?,             // save the count in this file, as JSON
  since: cli.File?,            // report what has changed since the count that's saved in this file
  wait: Wait = 10m,            // how long to wait for another run that has the --save file
  products: List<Text>,        // show only this product
} where timeout > 0s, "--timeout has to be above zero"

pub type Wait = Duration where it > 0s, "has to be above zero"

pub Options is cli.Cli { fleet as "FLEET", products as "--product NAME" }

pub fn selection_of(options: Options) -> Selection {
  Selection(options.products.map(argument => as_typed(argument)))
}

// An argument has a few private-use characters escaped, and a server's names don't. One that isn't
// UTF-8 has no other form.
fn as_typed(argument: Str) -> Text { system.raw_name_bytes(argument).into_text() else argument }
