import system { FakeDisk }
import ./fixtures { rated_house }
import ./sample

with Fs, Disk, FileInfo, FileControl = FakeDisk.new()

test "a new folder is empty, and then gives back what was saved" {
  _lock = lock("home")
  expect load("home") is none
  save("home", sample.family())
  expect load("home") == sample.family()
}

test "a file that's cut short isn't taken for a smaller household" {
  saved = household_file.encode(rated_house([[5, 1], [1, 5]], [0, 1]))
  io.make_folders("home")
  for size in 0..saved.size {
    Fs.files["home/household.dat"] = copy saved[..size]
    expect load("home") fails Unreadable {}
  }
}

test "a file with any one bit flipped is said to be damaged" {
  io.make_folders("home")
  save("home", rated_house([[5, 1], [1, 5]], [0, 1]))
  saved = Fs.files["home/household.dat"]
  for at in 0..saved.size {
    for bit in 0..8 {
      var damaged = copy saved
      damaged[at] ^= 1 << bit
      Fs.files["home/household.dat"] = damaged
      expect load("home") fails Unreadable {}
    }
  }
}

test "a power cut during a save leaves the old household or the new one" {
  (before, after) = (rated_house([[5], [1]], [0]), rated_house([[5], [1]], [1]))
  io.make_folders("home")
  save("home", before)
  Disk.power_loss_after = each(0..10)
  var is_saved = true
  save("home", after) catch _ { is_saved = false }
  Disk.restart(each(0..10))
  found = load("home")
  expect found == after or (found == before and not is_saved)
}
