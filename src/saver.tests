import io
import system { FakeDisk }
import ./fixtures { person }
import ./sample

with Fs, Disk, FileInfo, FileControl = FakeDisk.new()

test "whichever step of a save fails, the file ends up as the board is" {
  io.make_folders("home")
  folder.save("home", sample.family())
  var saver = Saver(sample.family())
  Fs.failing_changes = [each(0..8)]
  saver.try_to_save("home", Household())

  // The change is taken back, though the save that failed may have replaced the file.
  Fs.failing_changes = []
  saver.save("home", sample.family())
  expect folder.load("home") == sample.family()
}

test "saves that failed partway aren't taken for someone else's" {
  io.make_folders("home")
  var saver = Saver(Household()), house = Household()
  for name in ["Ravi", "Padma", "Arjun"] {
    _ = house.add_person(person(name))
    Fs.failing_changes = [each(0..8)]
    saver.try_to_save("home", house)
  }

  Fs.failing_changes = []
  saver.save("home", house)
  expect folder.load("home") is some(found) and found.people.size == 3
}
