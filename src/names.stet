// The kinds of text that several parts of the API share.

// What people call a puzzle type, a slot, a kind of thing or a piece of a room. It can go in a path
// as it is, and has only one spelling.
pub type Name = Text where is_name(it), "must be 1 to 64 lower-case letters, digits, - or _"

pub type Prose = Text where it.size <= 1_000, "must be at most 1,000 bytes"

fn is_name(text: Str) -> Bool {
  1 <= text.size <= 64 and text.bytes.all(byte => byte is 'a'..='z' | '0'..='9' | '-' | '_')
}

expect is_name("brass-key_2") and is_name("a".repeat(64))
expect not is_name(each("", "Key", "a b", "a/b", "..", "clé", "a".repeat(65)))
