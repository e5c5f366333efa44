// The names of typists, devices and words.

const max_name_size = 32
const max_text_size = 255

pub type Name = Text where is_name(it), "must be 1 to 32 of a-z, 0-9, - and _"

fn is_name(text: Str) -> Bool {
  1 <= text.size <= max_name_size and text.bytes.all(c => c is 'a'..='z' | '0'..='9' | '-' | '_')
}

// A device belongs to one typist, and its name only has to differ from that typist's other ones.
pub data Device { typist: Name, name: Name }

// Reads a device's full name, such as "ann/laptop".
pub fn Device.parse(text: Str) -> Device? {
  (typist, name) = text.cut('/')
  Device { typist: try Name.of(typist), name: try Name.of(try name) }
}

expect Device.parse("ann/laptop") == Device { typist: "ann", name: "laptop" }
expect Device.parse(each("ann", "ann/", "/laptop", "Ann/laptop", "ann/a/b")) is none

// A word is a reading, which is how it sounds, together with a spelling, which is how it's written.
pub type WordText = Text where 1 <= it.size <= max_text_size, "must be 1 to 255 bytes"
