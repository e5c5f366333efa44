// Rankings, as a device gets them. ../ranking.tests has the score and the order.
import server/scenarios
import ../main { with_server }
import ../scene { ask, push, ranked, saved, use }

with scenarios

test "each typist's ranking blends their devices' uses with the office's" {
  with_server(() => {
    expect push("ann/pc", [use("幹事", 6)]) == saved
    expect push("ann/laptop", [use("幹事", 4)]) == saved
    expect push("bob/pc", [use("漢字", 90), use("感じ", 20)]) == saved

    expect ranked("ann/pc") == "幹事 10000 (10, 0), 漢字 8181 (0, 90), 感じ 1818 (0, 20)"
    expect ranked("cho/pc") == "漢字 7500 (0, 90), 感じ 1666 (0, 20), 幹事 833 (0, 10)"
  })
}

test "a reading's candidates don't include those of a longer one" {
  with_server(() => {
    expect push("ann/pc", [use("漢字", 1)]) == saved
    expect ask("ann/pc", `{"type":"rank","reading":"かん"}`) == `{"type":"ranking","candidates":[]}`
  })
}
