// The names and amounts that people type.

// The name of a buyer or a listing. A listing's name is also a file name, which limits its size.
// There are no capitals, so that "Ann" and "ann" can't end up bidding against each other.
pub type Name = Text
  where is_name(it),
    "has to be 1 to 200 characters from a-z, 0-9, - and _, starting with a letter or a digit"

const name_characters = ascii_set("abcdefghijklmnopqrstuvwxyz0123456789-_")

pub fn is_name(text: Str) -> Bool {
  1 <= text.size <= 200
    and text[0] != '-'
    and text[0] != '_'
    and text.bytes.all(byte => name_characters.has(byte))
}

pub type Money = Decimal(2)

// The upper limit is only there so that a price plus a step can't overflow.
pub type Amount = Money
  where 0.01 <= it <= 1_000_000_000_000, "has to be from 0.01 to 1000000000000"

test is_name {
  "brass-lamp_2" => true
  "7"            => true
  ""             => false
  "Ann"          => false
  "-x"           => false
  ".."           => false
  "a/b"          => false
  "a=b"          => false
  "a\nb"         => false
}

expect is_name("a".repeat(200)) and not is_name("a".repeat(201))
