// The vocabulary of a treaty. Nothing here is secret.

pub const max_tonnes = 1_000_000_000_000

pub type Tonnes = Int where 0 <= it <= max_tonnes
pub type Days = Int where 0 <= it <= 366

// A delegation's name. It's a single word, so it can't pass for another part of a line.
pub type Name = Text
  where 1 <= it.size <= 32 and it.bytes.all(byte => byte is 'a'..='z' | '0'..='9' | '-')
