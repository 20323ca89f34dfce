// What makes a name valid, and when two names are the same (RFC 2812, sections 2.2 and 2.3.1).

pub const max_nick_size = 30
pub const max_room_name_size = 50

// A name in lowercase. People and rooms are kept under one of these, and only `fold` can make one,
// so no lookup can forget the case rules.
pub type Folded { pub readonly bytes: List<u8> }
  claim every byte in @bytes { lowercase(byte) == byte }

// The RFC's pairs, as it lists them.
pub spec fn is_lowercase_of(lower: u8, upper: u8) -> Bool {
  ('A' <= upper <= 'Z' and Int(lower) - 'a' == Int(upper) - 'A')
    or (lower == '{' and upper == '[')
    or (lower == '}' and upper == ']')
    or (lower == '|' and upper == '\\')
    or (lower == '^' and upper == '~')
}

pub spec fn differ_only_by_case(a: [u8], b: [u8]) -> Bool {
  a.size == b.size and every i in 0..a.size {
    a[i] == b[i] or is_lowercase_of(a[i], b[i]) or is_lowercase_of(b[i], a[i])
  }
}

pub fn fold(name: [u8]) -> Folded { Folded { bytes: name.map(lowercase) } }

// Names share a key if they differ only by case, and never otherwise.
pub proof fn folding_ignores_just_case(a: [u8], b: [u8]) {
  claim (fold(a) == fold(b)) == differ_only_by_case(a, b)
}

pub proof fn folding_again_changes_nothing(key: Folded) { claim fold(key.bytes) == key }

// The tilde comes after its lowercase form in ASCII, unlike every other capital.
fn lowercase(byte: u8) -> u8 {
  match byte {
    'A'..='Z' | '[' | '\\' | ']' => byte + 32
    '~' => '^'
    else => byte
  }
}

pub fn is_nick(name: [u8]) -> Bool {
  first = name.first() else return false
  name.size <= max_nick_size
    and may_start_nick(first)
    and name.all(byte => may_start_nick(byte) or byte.is_digit() or byte == '-')
}

fn may_start_nick(byte: u8) -> Bool {
  byte.is_letter() or byte is '[' | ']' | '\\' | '`' | '_' | '^' | '{' | '|' | '}'
}

// With no links between servers, `#` and `&` rooms work alike.
pub fn is_room_name(name: [u8]) -> Bool {
  2 <= name.size <= max_room_name_size
    and name[0] is '#' | '&'
    and name.all(byte => byte is not 0 | 7 | '\r' | '\n' | ' ' | ',' | ':')
}
