// A cipher of a designer's own: what each of its marks stands for. Marks can be any length, as in
// Morse code, so a fragment has spaces between them.
import unicode

pub type Mark = Text
  where 1 <= it.size <= 32 and not it.bytes.any(byte => byte.is_space()),
    "must be 1 to 32 bytes, with no spaces"

pub type Symbol = Text where unicode.grapheme_count(it) == 1, "must be one character"

// Several marks may stand for the same symbol.
pub type Cipher = Map<Mark, Symbol> where 1 <= it.size <= 256, "must have 1 to 256 marks"

// Whether the fragment has some marks, and the cipher has all of them.
pub spec fn is_written_in(cipher: Cipher, fragment: Str) -> Bool {
  marks = fragment.word_list()
  marks.size > 0 and every mark in marks { symbol_for(cipher, mark) is not none }
}

// The symbol for each of the fragment's marks, in order.
pub spec fn meaning(cipher: Cipher, fragment: Str) -> [u8] {
  fragment.word_list().flat_map(mark => symbol_for(cipher, mark) else [])
}

// A proof's words are bytes of any length, and only text can be looked up.
spec fn symbol_for(cipher: Cipher, mark: [u8]) -> [u8]? {
  if is_utf8(mark) and mark.size <= Size.max_items() { cipher.get(mark) } else { none }
}

pub fn decode(cipher: Cipher, fragment: Str) -> Text? {
  claim (result is not none) == is_written_in(cipher, fragment)
  claim if result is some(text) { text == meaning(cipher, fragment) }

  var decoded = ""
  for mark in fragment.words() { decoded.add(try cipher.get(mark)) }

  if decoded.is_empty() { none } else { decoded }
}

pub proof fn equal_ciphers_read_alike(cipher: Cipher, other: Cipher, fragment: Str) {
  require cipher == other
  claim is_written_in(cipher, fragment) == is_written_in(other, fragment)
  claim meaning(cipher, fragment) == meaning(other, fragment)

  prove every mark in fragment.word_list() { symbol_for(cipher, mark) == symbol_for(other, mark) }
}
