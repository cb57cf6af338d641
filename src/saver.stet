// Keeps household.dat up to date, and never saves over a file that something else has written.
// session.stet decides when to save.
import ./folder
import ./household { Household }

pub data Replaced {}

pub Replaced is Shown {
  fn text(self) -> LogLine {
    "{folder.file_name} has changed since it was read. To keep this board, move that file away"
  }
}

pub type Saver {
  // The household that was last read or saved, and the last that a save was begun with.
  saved: Household,
  attempted: Household? = none,
  // Why the last try failed, until one works.
  pub readonly problem: Text? = none,
}

pub fn Saver.new(take saved: Household) -> Saver { Saver { saved } }

// A save that failed may still have replaced the file, so `saved` can't be trusted after one.
pub fn Saver.needs_save(self, house: Household) -> Bool { house != @saved or @problem is not none }

// Checks the file even if nothing has changed, and writes it if it's missing or out of date.
pub fn Saver.save(edit self, path: Path, house: Household) {
  // The file is replaced only if it's just been found missing, or as this copy may have left it.
  claim before folder.save(target, _) {
    last folder.load(target) returned found
      and (found is none or found == old @saved or found == old @attempted)
  }

  // It succeeds only if this household would open next. With no file, an empty one opens.
  claim if succeeds {
    if folder.save called {
      last folder.save(_, written) returned _ and written == house
    } else {
      last folder.load(_) returned found and house == (found else Household())
    }
  }

  // The lock doesn't keep the file from being deleted, or a backup from being put back.
  found = folder.load(path) catch folder.Unreadable(_) { fail Replaced {} }
  if found is some(in_file) {
    if in_file != @saved and in_file != @attempted { fail Replaced {} }
    @saved = in_file
  }

  needs_writing = if found is none { house != Household() } else { @needs_save(house) }
  if needs_writing {
    @attempted = house
    folder.save(path, house)
  }

  @saved = house
  @problem = none
}

pub fn Saver.try_to_save(edit self, path: Path, house: Household) {
  @save(path, house) catch e { @problem = "{e}" }
}
