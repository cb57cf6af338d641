// The family's folder, which holds the household and the weeks' lists.
import io
import time { Date }
import ./household { Household }
import ./household_file

pub const file_name = "household.dat"

pub data Unreadable {}

pub Unreadable is Shown {
  fn text(self) -> LogLine {
    "{file_name} is damaged or from a newer version, so it was left alone"
  }
}

// Keeps a second copy of the program out, since each would write over the other's changes.
pub fn lock(folder: Path) -> io.Lock {
  io.make_folders(folder)
  io.lock("{folder}/", 0s)
}

// Returns none if no household has been saved here.
pub fn load(folder: Path) -> Household? {
  // A file that can't be read or understood is never taken for an empty folder.
  claim if succeeds and result is none { io.read failed io.Error { reason: :missing, .. } }
  claim if succeeds and result is some(house) {
    any io.read(_, _) returned file { household_file.decode(file) == house }
  }

  saved = io.read("{folder}/{file_name}") catch io.Error { reason: :missing, .. } { return none }

  household_file.decode(saved) else fail Unreadable {}
}

// The file has everyone's ratings, so the machine's other users can't read it.
pub fn save(folder: Path, house: Household) {
  // The file is replaced in one step, and by this household.
  claim never uses files except [io.save_private]
  claim before io.save_private(_, file) { file == household_file.encode(house) }
  claim if succeeds { io.save_private returned _ }

  io.save_private("{folder}/{file_name}", household_file.encode(house))
}

pub fn list_name(monday: Date) -> Text { "week-{monday}.txt" }

pub fn save_list(folder: Path, monday: Date, list: Str) {
  io.save("{folder}/{list_name(monday)}", list)
}
