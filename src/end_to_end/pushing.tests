// A push is saved whole or not at all, and one that was confirmed isn't lost.
import tasks
import server/scenarios { stored_rows }
import ../main { devices, with_server }
import ../scene {
  ask, code_of, mark_private, push, push_line, ranked, restart_after_power_loss, saved, use,
}

with scenarios

test "a confirmed push survives a power failure" {
  with_server(() => {
    expect push("ann/pc", [use("漢字", 3), use("感じ", 1)]) == saved
    restart_after_power_loss()
    expect ranked("ann/pc") == "漢字 3000 (3, 0), 感じ 1000 (1, 0)"
  })
}

test "devices that push at once lose nothing" {
  with_server(() => {
    replies = simulate(only: [], () => tasks.map(devices, device => push(device, [use("漢字", 2)])))
    expect replies.all(reply => reply == saved)
    expect ranked("ann/pc") == "漢字 14000 (4, 4)"
  })
}

test "a bad change refuses its whole push, and the requests behind it" {
  with_server(() => {
    for bad in [use("漢字", -1), use("漢字", 1_000_000_001), use("", 1), `{"type":"use"}`, "x"] {
      lines = "{push_line([use("感じ", 1), bad])}\n{push_line([use("幹事", 1)])}"
      expect code_of(ask("ann/pc", lines)) == "bad_request"
    }

    expect stored_rows("dictionary.habits").is_empty()
  })
}

test "with a full disk, a push is refused and reads go on" {
  with_server(() => {
    expect push("ann/pc", [use("寛治", 1)]) == saved
    scenarios.set_disk_fault(:full)
    expect code_of(push("ann/pc", [use("漢字", 1)])) == "unavailable"
    expect ranked("ann/pc") == "寛治 1000 (1, 0)"

    scenarios.set_disk_fault(:ok)
    expect push("ann/pc", [mark_private("寛治")]) == saved
    expect ranked("ann/pc") == "寛治 1000 (1, 0)"
    expect ranked("bob/pc") == ""
  })
}
