// chore-lanes FOLDER
//
// Shows the family's chore board on the terminal, and saves each change in FOLDER.
import cli
import io
import extra/term_ui as ui
import ./folder
import ./household { Household }
import ./sample
import ./session { Failure, Session }

// A chore board that weighs each job by how its doer feels about it.
data Options {
  folder: cli.File,  // where the household and the weeks' lists are kept
  sample: Bool,      // start with a made-up family, if FOLDER has no household yet
}

Options is cli.Cli { folder as "FOLDER" }

// The household is saved only after the folder has been locked and what it held has been read.
claim before folder.load(_) { folder.lock returned _ }
claim before folder.save(_, _) { folder.load returned _ }
claim never uses files except [files.read, folder.lock, folder.save, folder.save_list]

fn run(path: Path, wants_sample: Bool) -> ui.Ending {
  _lock = folder.lock(path) catch e {
    if e.reason is :busy {
      fail Failure { message: "this board is already open somewhere else" }
    }

    fail Failure { message: "can't open the folder: {e}" }
  }

  found = folder.load(path) catch e { fail Failure { message: "can't read the household: {e}" } }
  saved = found else Household()
  shown = if wants_sample and found is none { sample.family() } else { saved }
  var open_board = Session(shown, saved)
  open_board.run(path)
}

pub fn main() -> u8 {
  options = cli.read<Options>("chore-lanes") catch e { return cli.report(e) }
  ending = run(options.folder.path(), options.sample) catch failure {
    return io.report(1, "chore-lanes: {failure.message}")
  }

  match ending {
    :quit => 0
    :interrupted => 130  // as a shell reports Ctrl-C
  }
}
