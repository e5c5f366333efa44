// A typist's quotas of words and preferences, at their real sizes.
import server/scenarios
import ../main { with_server }
import ../protocol { Forget }
import ../scene {
  candidates, code_of, encoded, fill_office, first_uses, forget_word, is_empty, numbered, prefer,
  pull, push, ranked, saved, use,
}

with scenarios

fn spellings(device: Str, reading: Str) -> List<Text> {
  candidates(device, reading).map(it => Text(it.spelling))
}

test "a push that goes over a quota saves nothing" {
  with_server(() => {
    expect push("ann/pc", first_uses(1_000)) == saved
    cursor = pull("ann/pc", pull("ann/pc").cursor).cursor
    expect code_of(push("ann/pc", [use("s000", 2), use("漢字", 1)])) == "over_quota"
    expect pull("ann/pc", cursor).habits.is_empty()
  })
}

test "a push whose uses go over a quota saves none of its preferences" {
  with_server(() => {
    expect push("ann/pc", first_uses(1_000)) == saved
    cursor = pull("ann/pc", pull("ann/pc").cursor).cursor
    expect code_of(push("ann/pc", [prefer("漢字", "pin", 1), use("漢字", 1)])) == "over_quota"
    expect is_empty(pull("ann/pc", cursor))
    expect push("ann/pc", [prefer("漢字", "pin", 1)]) == saved
  })
}

test "a typist whose quota is full can forget a word that only a colleague has used" {
  with_server(() => {
    expect push("bob/pc", [use("幹事", 2)]) == saved
    seen = forget_word(pull("ann/pc"), "幹事")
    expect push("ann/pc", first_uses(1_000)) == saved

    own = Forget { ..seen, typist: "ann", count: 0, receipt: none }
    expect push("ann/pc", [encoded(seen), encoded(own)]) == saved
    expect spellings("bob/pc", "かんじ") == numbered(1_000)
  })
}

test "a typist may have preferences for 10,000 words, and can go on changing those" {
  with_server(() => {
    var cursor = fill_office()
    pins = numbered(10_000).map(it => prefer(it, "pin", 1, "あ"))
    for batch in pins.chunks(1_000) { expect push("ann/pc", batch) == saved }

    var pulled = List<Text>()
    for number in 1..=20 {
      page = pull("ann/laptop", cursor)
      expect page.more == (number < 20)
      for it in page.preferences { pulled.push(it.spelling) }
      cursor = page.cursor
    }

    expect pulled == numbered(10_000)
    expect spellings("ann/pc", "あ") == pulled[..1_000]
    expect push("ann/pc", [prefer("s0000", "block", 2, "あ")]) == saved
    expect spellings("ann/pc", "あ") == pulled[1..1_001]

    expect code_of(push("ann/pc", [use("幹事", 7), prefer("監事", "block", 1)])) == "over_quota"
    expect ranked("ann/pc") == "監事 9888 (1, 200), 幹事 6888 (6, 20), 感じ 222 (0, 5)"
    expect push("ann/pc", [use("s9999", 1, "あ")]) == saved
    expect ranked("ann/pc", "あ").starts_with("s9999 1000 (1, 0) pinned, s0001 0 (0, 0) pinned,")
    expect ranked("bob/pc", "あ") == "s9999 10000 (0, 1)"
    expect push("bob/pc", [prefer("監事", "pin", 1)]) == saved
  })
}
