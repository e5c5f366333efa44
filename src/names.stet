// The names of typists, devices and words.
import unicode

const max_name_size = 32
const max_text_size = 255

pub type Name = Text where is_name(it), "must be 1 to 32 of a-z, 0-9, - and _"

fn is_name(text: Str) -> Bool {
  1 <= text.size <= max_name_size and text.bytes.all(c => c is 'a'..='z' | '0'..='9' | '-' | '_')
}

// A device belongs to one typist, and its name only has to differ from that typist's other ones.
pub data Device { typist: Name, name: Name }

// Reads a device's full name, such as "ann/laptop".
pub fn Device.parse(text: Str) -> Device? {
  (typist, name) = text.cut('/')
  Device { typist: try Name.of(typist), name: try Name.of(try name) }
}

// A word is a reading, which is how it sounds, together with a spelling, which is how it's written.
pub type WordText = Text where 1 <= it.size <= max_text_size, "must be 1 to 255 bytes"

// A word is accepted in just one form, or a second form would get past a forget or a private mark.
// Other forms are refused and not converted, since a device that counted two forms separately would
// have its two totals taken for one. Saved words are plain WordTexts, so that a later version of
// Unicode can't make them unreadable.
pub type Spelling = WordText where is_canonical(it), "must be in NFC, with no control characters"

pub type Reading = WordText
  where is_canonical(it) and not has_katakana(it),
    "must be in NFC, with no katakana or control characters"

// NFC would replace the compatibility kanji, but people's names depend on them, so they're let by.
fn is_canonical(text: Str) -> Bool {
  unicode.split_where(text, c => is_compatibility_kanji(c)).all(part => unicode.nfc(part) == part)
    and not text.char_list().any(c => c is '\u{0}'..='\u{1f}' | '\u{7f}'..='\u{9f}')
}

fn is_compatibility_kanji(c: Char) -> Bool {
  c is '\u{f900}'..='\u{faff}' | '\u{2f800}'..='\u{2fa1f}'
}

// The half-width marks for a long vowel and for voicing belong to no script, so they're named here.
fn has_katakana(text: Str) -> Bool {
  text.char_list().any(c => unicode.script(c) is :katakana or c is 'ｰ' | 'ﾞ' | 'ﾟ')
}
