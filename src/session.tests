import net { Net, NotConnected }
import settings
import system { FakeEnv }
import ./problems

with Env = FakeEnv { arguments: ["east:7000"], trusts_arguments: true }

fn line_after(take outcome: Net.connect) -> Text {
  address = settings.parse_peer(Env.args()[0]) else panic("that's an address")
  Net.connect.answer_next(outcome)
  limits = Limits { timeout: 1s, max_reply: 1 }
  _ = collect(Server { name: "east", address }, "r", limits, _ => {}) catch Trouble(trouble) {
    return problems.describe(:missing("east", trouble))
  }

  panic("it didn't connect")
}

test "a server that can't be reached is missing" {
  expect line_after(:refused(each(NotConnected.all))).starts_with("east is missing: ")
}

test "a server that this machine couldn't dial isn't called missing" {
  outcome: Net.connect = each(:too_many, :denied)
  expect line_after(outcome).starts_with("east wasn't asked, through a fault on this machine: ")
}
