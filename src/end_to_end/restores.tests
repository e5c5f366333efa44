// What happens once the peer has been restored from a backup, or has lost its data. The words that
// it then knows only from a forget are in lost_words.tests.
import runtime
import server/scenarios
import ../devices as drawn
import ../main { new_name, with_server }
import ../protocol { Forget }
import ../scene {
  ask, back_up, candidates, code_of, copy_data, encoded, fill_office, first_uses, forget_word,
  is_empty, lose_data, mark_private, page_in, prefer, pull, pull_line, pull_own, push, push_line,
  ranked, restart_after_crash, restart_after_power_loss, restore, saved, tallies_in, use,
}

with scenarios

// ## Cursors

test "a cursor outlasts a restart, but not the loss of the data" {
  with_server(() => {
    expect push("ann/pc", [use("漢字", 1)]) == saved
    cursor = pull("bob/pc").cursor
    restart_after_power_loss()
    expect push("ann/pc", [use("感じ", 1)]) == saved
    expect tallies_in(pull("bob/pc", cursor)) == "感じ ann/pc=1"

    lose_data()
    expect push("cho/pc", [use("幹事", 1), use("監事", 1)]) == saved
    expect code_of(ask("bob/pc", pull_line(cursor))) == "bad_cursor"
  })
}

test "a restore between two pages is noticed, if the first one skipped a habit that had changed" {
  with_server(() => {
    expect push("ann/pc", first_uses(501)) == saved
    backup = copy_data()
    expect push("ann/pc", [use("s000", 2)]) == saved
    first = pull("bob/pc")
    expect first.more and not first.habits.any(habit => habit.spelling == "s000")

    restore(backup)
    expect code_of(ask("bob/pc", pull_line(first.cursor))) == "bad_cursor"
  })
}

test "an own pull's cursor outlasts a restart, but not a restore" {
  with_server(() => {
    _ = fill_office()
    var page = pull_own("ann/laptop")
    backup = back_up()
    expect push("ann/pc", [use("幹事", 7)]) == saved
    page = pull_own("ann/laptop", page.cursor)
    expect tallies_in(page) == "幹事 ann/pc=7"
    restart_after_crash()
    page = pull_own("ann/laptop", page.cursor)
    expect is_empty(page)

    restore(backup)
    expect push("bob/pc", first_uses(3, "あ")) == saved
    expect code_of(ask("ann/laptop", pull_line(page.cursor, each(true, false)))) == "bad_cursor"
    expect tallies_in(pull_own("ann/laptop")) == "幹事 ann/pc=6, 監事 ann/pc=1"
  })
}

test "an own pull confirms a forget of a colleague's uses, though it doesn't bring it back" {
  with_server(() => {
    cursor = fill_office()
    backup = copy_data()
    forget = forget_word(pull("ann/pc"), "感じ")
    lines = "{push_line([encoded(forget)])}\n{pull_line(cursor, mine: true)}"
    replies = ask("ann/pc", lines)
    page = page_in(replies.lines()[1])
    expect replies.lines()[0] == saved and is_empty(page)

    restore(backup)
    expect push("bob/pc", first_uses(3, "あ")) == saved
    expect code_of(ask("ann/pc", pull_line(page.cursor, each(true, false)))) == "bad_cursor"
  })
}

test "a peer starts with its memory full, and a later restore is still noticed" {
  with_server(() => {
    expect push("ann/pc", [use("漢字", 1)]) == saved
    before = pull("bob/pc")
    backup = copy_data()
    runtime.simulate_memory_shortage(true)
    restart_after_crash()
    expect pull("bob/pc") == before

    runtime.simulate_memory_shortage(false)
    expect push("ann/pc", [use("感じ", 1)]) == saved
    later = pull("bob/pc", before.cursor)
    restore(backup)
    expect push("ann/pc", [use("幹事", 1)]) == saved
    expect tallies_in(pull("bob/pc", before.cursor)) == "幹事 ann/pc=1"
    expect code_of(ask("bob/pc", pull_line(later.cursor))) == "bad_cursor"
  })
}

// ## Forgets

test "a forget still counts if it reaches an empty peer before the uses do" {
  with_server(() => {
    expect push("bob/pc", [use("幹事", 2)]) == saved
    forget = forget_word(pull("ann/pc"), "幹事")

    lose_data()
    expect ranked("ann/pc") == ""
    expect push("ann/pc", [encoded(forget)]) == saved
    expect push("bob/pc", [use("幹事", 3)]) == saved
    expect tallies_in(pull("ann/pc")) == "幹事 bob/pc=3-2"
  })
}

test "after a restore, a device can push a forget that it only pulled" {
  with_server(() => {
    expect push("ann/laptop", [use("幹事", 3)]) == saved
    backup = back_up()
    expect push("bob/pc", [encoded(forget_word(pull("bob/pc"), "幹事"))]) == saved
    expect push("ann/laptop", [use("幹事", 5)]) == saved
    pulled = pull("ann/pc")
    expect tallies_in(pulled) == "幹事 ann/laptop=5-3"

    restore(backup)
    forget = Forget { ..forget_word(pulled, "幹事"), count: 3, seen: 5 }
    expect push("ann/pc", [encoded(forget)]) == saved
    expect push("ann/laptop", [use("幹事", 5)]) == saved
    expect ranked("ann/pc") == "幹事 2000 (2, 0)"
  })
}

// ## A computer that is reset

// What README.md tells Ann's pc to do once it has lost its data, if the peer has been restored. It
// then chooses 幹事 `uses` times.
fn rejoin_and_use(uses: Int) { expect push(new_name, [use("幹事", uses)]) == saved }

// The peer is backed up when Ann's pc is at `backed_up` uses, and restored after Bob has forgotten
// `seen`. Returns his push, which is empty if he saw no use.
fn restore_behind_forget(backed_up: Int, seen: Int) -> List<Text> {
  expect push("ann/pc", [use("幹事", backed_up)]) == saved
  backup = back_up()
  expect push("ann/pc", [use("幹事", seen)]) == saved
  page = pull("bob/pc")
  forget: List<Text> = if seen == 0 { [] } else { [encoded(forget_word(page, "幹事"))] }
  expect push("bob/pc", forget) == saved
  restore(backup)
  forget
}

test "after a restore, a reset computer's new uses survive an earlier forget" {
  with_server(() => {
    forget = restore_behind_forget(3, 10)
    rejoin_and_use(4)
    expect push("bob/pc", forget) == saved
    expect ranked("ann/laptop") == "幹事 4000 (4, 0)" and ranked("bob/pc") == "幹事 10000 (0, 4)"
  })
}

test "a reset computer keeps just its new uses, whatever was restored and forgotten" (
  backed_up: u8,
  lost: u8,
  new: u8,
  is_forget_first: Bool,
) {
  with_server(() => {
    forget = restore_behind_forget(backed_up, Int(backed_up) + lost)
    if is_forget_first { expect push("bob/pc", forget) == saved }
    rejoin_and_use(new)
    if not is_forget_first { expect push("bob/pc", forget) == saved }
    expect candidates("ann/laptop", "かんじ").sum(it => it.personal) == new
  })
}

// ## Marks and preferences

test "a word stays private after a restore that loses its mark, if each push repeats the mark" {
  with_server(() => {
    expect push("ann/pc", [use("漢字", 1)]) == saved
    backup = back_up()
    expect push("ann/pc", [use("寛治", 1), mark_private("寛治")]) == saved
    own = pull("ann/laptop")

    restore(backup)
    expect ranked("ann/pc") == "漢字 1000 (1, 0)"
    next = if each(true, false) { use("寛治", 2) } else { encoded(forget_word(own, "寛治")) }
    expect push("ann/laptop", [next, mark_private("寛治")]) == saved
    expect ranked("bob/pc") == "漢字 10000 (0, 1)"
    page = pull("bob/pc")
    expect tallies_in(page) == "漢字 ann/pc=1" and page.withdrawn.is_empty()
    expect code_of(ask("ann/laptop", pull_line(own.cursor))) == "bad_cursor"
  })
}

test "a restore shares a word again only until its mark is pushed again" {
  with_server(() => {
    expect push("ann/pc", [use("寛治", 1)]) == saved
    backup = back_up()
    expect push("ann/pc", [mark_private("寛治")]) == saved

    restore(backup)
    exposed = pull("bob/pc")
    expect tallies_in(exposed) == "寛治 ann/pc=1"
    expect push("ann/pc", [use("寛治", 2), mark_private("寛治")]) == saved
    page = pull("bob/pc", exposed.cursor)
    expect page.habits.is_empty() and page.withdrawn == [exposed.habits[0].id]
    expect ranked("bob/pc") == ""
  })
}

test "a confirmed mark isn't lost if the peer is restored before its device has caught up" {
  steps: List<drawn.Step> = [
    :act(:ann_pc, :kanji, :choose),
    :catch_up(:ann_pc),
    :back_up_while_running,
    :act(:ann_pc, :kanji, :mark_private),
    :restore,
  ]
  with_server(() => drawn.play(steps, 0))
}

test "after a restore, a device brings back a block that it only pulled" {
  steps: List<drawn.Step> = [
    :act(:bob_pc, :kanji, :choose),
    :back_up_while_running,
    :act(:ann_pc, :kanji, :prefer(:block)),
    :catch_up(:ann_laptop),
    :restore,
    :catch_up(:ann_laptop),
    :act(:ann_laptop, :kanji, :prefer(:neither)),
  ]
  with_server(() => drawn.play(steps, 0))
}
