expect Device.parse("ann/laptop") == Device { typist: "ann", name: "laptop" }
expect Device.parse(each("ann", "ann/", "/laptop", "Ann/laptop", "ann/a/b")) is none

test "spellings may be any composed text" {
  expect Spelling.of(each("漢字", "ガス", "ｶﾞｽ", "New York", "(^_^)", "𠮷田", "葛\u{e0100}城"))
    is not none
}

test "the old form of a kanji in a name is a spelling of its own" {
  expect Spelling.of("\u{fa19}田") is not none
}

test "a separate voicing mark or a control character is refused" {
  text = each("か\u{3099}す", "\u{fa19}か\u{3099}", "a\nb", "a\u{85}", "")
  expect Spelling.of(text) is none
  expect Reading.of(text) is none
}

test "readings have no katakana" {
  expect Reading.of(each("らーめん", "ゔぃ", "3じ")) is not none
  expect Reading.of(each("ヤマダ", "ﾔﾏﾀﾞ", "やまダ")) is none
}

test "a repeat mark or a rare letter in katakana doesn't give a reading a second form" {
  expect Reading.of(each("いすゞ", "こゝろ", "わ\u{3099}いん", "じょん・すみす")) is not none
  expect Reading.of(each("いすヾ", "こヽろ", "ヷいん", "ㇰ", "らｰめん", "かﾞす")) is none
}
