// A cipher of a designer's own: what each of its marks stands for. Marks can be any length, as in
// Morse code, so a fragment has spaces between them.

pub type Mark = Text
  where 1 <= it.size <= 32 and not it.bytes.any(byte => byte.is_space()),
    "must be 1 to 32 bytes, with no spaces"

pub type Symbol = Text where it.char_count() == 1, "must be one character"

// Several marks may stand for the same symbol.
pub type Cipher = Map<Mark, Symbol> where 1 <= it.size <= 256, "must have 1 to 256 marks"

// Returns none if the fragment has no marks, or one that the cipher doesn't have.
pub fn decode(cipher: Cipher, fragment: Str) -> Text? {
  var decoded = ""
  for mark in fragment.words() { decoded.add(try cipher.get(mark)) }

  if decoded.is_empty() { none } else { decoded }
}
