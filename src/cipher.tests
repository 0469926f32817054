import json

fn morse(fragment: Str) -> Text? {
  decode(json.decode<Cipher>(`{"...":"S","---":"O",".":"E","🗝️":"E"}`), fragment)
}

expect morse("... --- ...") == "SOS"
expect morse(" .\t.  🗝️\n") == "EEE"
expect morse(each("", " ", "..", "...---", "... S")) is none

expect json.try_decode<Cipher>(each(`{}`, `{"a b":"S"}`, `{"":"S"}`, `{"a":"SO"}`, `{"a":""}`))
  is none
