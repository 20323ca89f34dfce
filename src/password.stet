// A password can be compared, but no other module can read it, so none can show it.
import sha256

pub type Password { bytes: List<u8> }

pub fn Password.new(bytes: [u8]) -> Password { Password { bytes } }

// How long this takes doesn't depend on how much of a guess is right.
pub fn Password.matches(self, other: Password) -> Bool {
  claim result == (self == other)

  sha256.constant_time_eq(@bytes, other.bytes)
}

pub proof fn passwords_match_exactly(a: [u8], b: [u8]) {
  claim (Password(a) == Password(b)) == (a == b)
}
