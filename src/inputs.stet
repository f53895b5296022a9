// Reads the files that the options name, before any server is asked.
import cli
import io
import settings
import /share/fleet { Server }
import ./names { show }
import ./options { Options, Wait }
import ./save_file { InUse }
import ./saved { NotACount, SavedCount }
import ./saving { Target }
import ./selection { Selection }

// The count can't begin, because a file is wrong.
pub data Refusal { problems: List<Text> }

fn refusal(file: cli.File, problems: [Text]) -> Refusal {
  Refusal { problems: problems.map(problem => "{show(file.text())} {problem}") }
}

pub fn open_to_save(file: cli.File, selection: Selection, wait: Wait) -> Target
    fails Refusal | InUse {
  saving.open(file, selection, wait) catch e {
    match e {
      io.Error(failure) =>
        fail refusal(file, ["can't be checked before it's replaced: {failure.reason}"])
      NotACount(not_one) =>
        fail refusal(file, ["isn't a saved count, so it won't be replaced: {not_one.reason}"])
      InUse(in_use) => fail in_use
    }
  }
}

pub fn read_fleet() -> List<Server> fails Refusal {
  fleet.servers_of(settings.load(() => {
    settings.read_json<fleet.Addresses>(cli.given<Options>().fleet.path())
  })) catch e {
    fail Refusal { problems: ["{e}"] }
  }
}

pub fn read_earlier(file: cli.File, servers: [Server]) -> SavedCount fails Refusal {
  claim if succeeds {
    every name, _ in result.servers {
      any server in servers { server.name == name }
    }
  }

  earlier = saved.decode(io.read(file.path())) catch e {
    fail match e {
      io.Error(failure) => refusal(file, ["can't be read: {failure.reason}"])
      NotACount(not_one) => refusal(file, ["isn't a saved count: {not_one.reason}"])
    }
  }

  left_out = earlier.servers.keys().filter(name => not servers.any(server => server.name == name))
  if left_out.is_empty() { return earlier }
  fail refusal(file, left_out.map(name => {
    "has {show(name)}, which isn't in the fleet file, so its stock can't be compared"
  }))
}
