// Reads the files that the options name, before any server is asked.
import cli
import io
import settings
import /share/fleet { Server }
import ./names { show }
import ./options { Options, Wait, selection_of }
import ./save_file { InUse }
import ./saved { SavedCount }
import ./saved_json { NotACount }
import ./saving { Target }
import ./selection { Selection }

pub data Inputs {
  selection: Selection,
  servers: List<Server>,
  earlier: SavedCount?,  // from `--since`
  target: Target?,       // from `--save`
}

// The count can't begin, because a file is wrong.
pub data Refusal { problems: List<Text> }

pub fn read_inputs(options: Options) -> Inputs fails Refusal | InUse {
  // Each input is what its option or its file gave.
  claim before saving.open(_, selection, wait) {
    identical(selection, selection_of(options)) and wait == options.wait
  }

  claim if succeeds {
    identical(result.selection, selection_of(options))
      and any read_fleet() returned servers { identical(servers, result.servers) }
      and match result.target {
        none => options.save is none
        some(target) => any saving.open returned opened { identical(opened, target) }
      }
      and match result.earlier {
        none => options.since is none
        some(earlier) => options.since is not none
          and last read_earlier returned count
          and identical(count, earlier)
      }
  }

  // A run has its turn at the file before it reads what it will compare with.
  claim before read_earlier(_, _) { options.save is none or open_to_save returned _ }

  selection = selection_of(options)

  // This waits for our turn, so it has to come before `--since` is read. It's also before the fleet
  // file, which the runtime won't read if `--save` names it.
  target = options.save.map(file => open_to_save(file, selection, options.wait))
  servers = read_fleet()
  earlier = options.since.map(file => read_earlier(file, servers))
  Inputs { selection, servers, earlier, target }
}

fn refusal(file: cli.File, problems: [Text]) -> Refusal {
  Refusal { problems: problems.map(problem => "{show(file.text())} {problem}") }
}

fn open_to_save(file: cli.File, selection: Selection, wait: Wait) -> Target fails Refusal | InUse {
  saving.open(file, selection, wait) catch e {
    match e {
      io.Error(failure) =>
        fail refusal(file, ["can't be checked before it's replaced: {failure.reason}"])
      NotACount(not_one) =>
        fail refusal(file, ["isn't a saved count, so it won't be replaced: {not_one.reason}"])
      InUse(in_use) => fail in_use
    }
  }
}

fn read_fleet() -> List<Server> fails Refusal {
  fleet.servers_of(settings.load(() => {
    settings.read_json<fleet.Addresses>(cli.given<Options>().fleet.path())
  })) catch e {
    fail Refusal { problems: ["{e}"] }
  }
}

fn read_earlier(file: cli.File, servers: [Server]) -> SavedCount fails Refusal {
  claim if succeeds {
    every name, _ in result.servers {
      any server in servers { server.name == name }
    }
  }

  earlier = saved_json.decode(io.read(file.path())) catch e {
    fail match e {
      io.Error(failure) => refusal(file, ["can't be read: {failure.reason}"])
      NotACount(not_one) => refusal(file, ["isn't a saved count: {not_one.reason}"])
    }
  }

  left_out = earlier.servers.keys().filter(name => not servers.any(server => server.name == name))
  if left_out.is_empty() { return earlier }
  fail refusal(file, left_out.map(name => {
    "has {show(name)}, which isn't in the fleet file, so its stock can't be compared"
  }))
}
