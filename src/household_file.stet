// The bytes of household.dat: a mark, a CRC-32 of the household's bytes, and then those bytes.
// Without the checksum, a flipped bit could pass for another rating, hour or owner.
import bytes
import crc
import ./household { Household }

const mark: [u8; 8] = ['C', 'H', 'O', 'R', 'E', 'S', '1', '\n']
const header_size = mark.size + 4

// The first version saved just the household's bytes, which began with the names of its fields.
// That's so unlike the mark that a damaged byte can't make a checked file pass for one of those.
const first_version_start: [u8; 9] = [0x84, 0x0b, 0x3c, 0x78, 0x52, 0xdd, 0xa3, 0x71, 0xcc]

pub fn encode(house: Household) -> List<u8> { with_header(bytes.encode(house)) }

// Returns none if the file is damaged, or from a newer version.
pub fn decode(file: [u8]) -> Household? { bytes.try_decode<Household>(try body_of(file)) }

claim every house: Household { decode(encode(house)) == house }

// A file in which one byte has changed is never read as a household.
pub proof fn damage_is_noticed(house: Household, damaged: [u8], at: Size, byte: u8) {
  claim if at < encode(house).size
      and byte != encode(house)[at]
      and damaged == encode(house).with_item_at(at, byte) {
    decode(damaged) is none
  }

  body = bytes.encode(house)
  if header_size <= at < header_size + body.size {
    crc.crc32_shows_change(0, body, at - header_size, byte)
  }
}

fn with_header(body: [u8]) -> List<u8> {
  var file = copy mark[..]
  file.put_be32(crc.crc32(0, body))
  file.extend(body)
  file
}

fn body_of(file: [u8]) -> [u8]? {
  if file.starts_with(first_version_start) { return file }
  if not file.starts_with(mark) or file.size < header_size { return none }
  body = file[header_size..]
  if file.be32(mark.size) == crc.crc32(0, body) { body } else { none }
}
