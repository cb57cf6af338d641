// The PIN that keeps the rest of the family out of a person's ratings.
import bytes { Bytes }
import sha256

pub const min_length = 4

// No hash could keep a few digits from being guessed by someone who has the file. This one only
// keeps them from being read out of it.
pub type Pin { salt: List<u8>, digest: [u8; 32] }

pub Pin is Bytes

pub fn Pin.new(typed: Str, salt: [u8]) -> Pin {
  claim result.matches(typed)

  Pin { salt: copy salt, digest: digest(typed, salt) }
}

pub fn Pin.matches(self, typed: Str) -> Bool { digest(typed, @salt) == @digest }

fn digest(typed: Str, salt: [u8]) -> [u8; 32] { sha256.sha256(concat([salt, typed])) }

expect Pin("1947", [1, 2]).matches("1947")
expect not Pin("1947", [1, 2]).matches("1948")
expect not Pin("1947", [1, 2]).matches("")
