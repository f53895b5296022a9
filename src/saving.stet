// Decides whether today's count may replace the one in the `--save` file, and says why if it isn't
// saved.
import cli
import io
import ./changes { Hidden, hides_nothing }
import ./names { show }
import ./save_file { InUse, Opened, SaveFile }
import ./saved { SavedCount }
import ./saved_json { NotACount }
import ./selection { Selection }

pub type Target { pub readonly file: SaveFile, pub readonly replaced: Replaced }

// What a save would replace. A saved count may be large, so it's only kept through the rounds if
// the report could hide a change since it.
pub type Replaced = no_file | all_shown | partly_shown(SavedCount, Selection)

pub data NotSaved { message: Text }

pub fn open(name: cli.File, selection: Selection, wait: Duration) -> Target
    fails io.Error | NotACount | InUse {
  claim before save_file.open(_, limit) { limit == wait }
  claim if succeeds {
    every save_file.open returned opened {
      match result.replaced {
        :no_file => opened.count is none
        :all_shown => selection.names.is_empty()
        :partly_shown(kept, shown) =>
          opened.count is some(count) and identical(kept, count) and identical(shown, selection)
      }
    }
  }

  Opened { file, count } = save_file.open(name, wait)
  replaced: Replaced = match take count {
    none => :no_file
    some(_) if selection.names.is_empty() => :all_shown
    some(kept) => :partly_shown(kept, selection)
  }

  Target { file, replaced }
}

spec fn Target.may_move_to(self, today: SavedCount) -> Bool {
  :partly_shown(count, selection) = @replaced else return true
  hides_nothing(count, today, selection)
}

pub fn Target.save(self, today: SavedCount) fails NotSaved {
  // The count that's replaced never has a change or a server that the report couldn't show.
  claim before SaveFile.replace(_, count) { identical(count, today) and @may_move_to(today) }

  // Only that can hold a save back.
  claim if @may_move_to(today) { SaveFile.replace called }
  claim SaveFile.replace.calls.size <= 1 and succeeds == (SaveFile.replace returned _)

  if @replaced is :partly_shown(count, selection)
      and changes.hidden(count, today, selection) is some(hidden) {
    fail @not_saved(describe(hidden))
  }

  @file.replace(today) catch e {
    fail @not_saved(match e {
      InUse(_) => "another run has it (see --wait)"
      io.Error(failure) => "{failure.reason}"
    })
  }
}

fn Target.not_saved(self, reason: Str) -> NotSaved {
  NotSaved {
    message: "the count couldn't be saved in {show(@file.name.path().display())}: {reason}",
  }
}

fn describe(hidden: Hidden) -> Text {
  match hidden {
    :servers(gone) =>
      "it has {gone.map(show).join(", ")}, which today's count lacks, so save without --product"
    :change => "a product that isn't shown has changed, so check without --product"
  }
}
