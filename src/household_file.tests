import codec
import ./fixtures { cover, march_date, random_house, sample_without }
import ./sample
import ./week_list

// The sample, as the first version saved it.
const before_checksums: [u8] = embed "golden/before_checksums.dat"

test "a household that was saved before there were checksums is still read" {
  house = decode(before_checksums) else panic("it's a valid file")
  expect house.people.map((id, _) => house.load(id)) == [735, 600, 2430, 1170, 840, 1395, 210, 560]
  expect house.people.all((_, person) => person.pin is some(pin) and pin.matches("1234"))
  expect house.chores_of(none).size == 2
}

// The sample, and its list for the week of 8 March 2027, as the version before trips saved them.
const before_trips: [u8] = embed "golden/before_trips.dat"
const list_before_trips: [u8] = embed "golden/before_trips.txt"

test "a household from before there were trips opens with none, and gives the same list" {
  house = decode(each(before_checksums, before_trips)) else panic("it's a valid file")
  expect house == sample.family() and house.people.all((_, person) => person.trips.is_empty())
  expect house.covers.is_empty()
  expect week_list.text(house, march_date(8)).bytes == list_before_trips
}

test "trips and covers are saved" {
  var house = sample_without("Lakshmi")
  cover(edit house, "Cook dinner", 12, "Ravi")
  expect decode(encode(house)) == house
}

test "a file that was saved with a checksum is still read" {
  file = codec.from_hex("43484f524553310a5a9b0f70840b3c7852dda371cc01606060") else panic("it's hex")
  expect decode(file) is some(house) and house.people.is_empty()
}

test "a stretch that's zeroed, missing or added isn't read as a household" {
  file = encode(sample.family())
  for at in 0..file.size - 16 {
    expect decode(concat([file[..at], file[at + 16..]])) is none
    zeroed = concat([file[..at], [0; 16], file[at + 16..]])
    expect zeroed == file or decode(zeroed) is none
  }

  expect decode(file + [0]) is none
}

// The claim about reading back uses `==`, which would let these come back in any order.
test "the people and the chores are read back in the same order" (seed: u64) {
  house = random_house(seed, 12, 20)
  read_back = decode(encode(house)) else panic("it was just saved")
  expect read_back.people.keys() == house.people.keys()
  expect read_back.chores.keys() == house.chores.keys()
}
