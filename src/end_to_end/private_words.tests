// A word that is marked private never reaches a colleague.
import tasks
import server/scenarios { checkpoint }
import ../main { with_server }
import ../scene {
  ask, code_of, encoded, forget_word, mark_private, pull, pull_line, push, ranked,
  restart_after_power_loss, saved, tallies_in, use,
}

with scenarios

test "a private word reaches the typist's other devices, and nobody else's" {
  with_server(() => {
    since = checkpoint()
    expect push("ann/pc", [mark_private("寛治"), use("寛治", 2)]) == saved
    expect push("ann/laptop", [use("寛治", 1)]) == saved  // It hasn't heard of the mark.

    own = pull("ann/laptop")
    expect tallies_in(own) == "寛治 ann/laptop=1, 寛治 ann/pc=2"
    expect own.habits[0].private
    expect ranked("ann/laptop") == "寛治 3000 (3, 0)"

    others = pull("bob/pc")
    expect others.habits.is_empty() and others.withdrawn.is_empty() and not others.more
    expect ranked("bob/pc") == ""
    expect not since.was_logged("寛治")
  })
}

test "a shared word that becomes private is withdrawn once, without being named" {
  with_server(() => {
    expect push("ann/pc", [use("寛治", 2)]) == saved
    before = pull("bob/pc")
    expect push("ann/pc", [mark_private("寛治")]) == saved

    after = pull("bob/pc", before.cursor)
    expect after.habits.is_empty() and after.withdrawn == [before.habits[0].id]
    expect not ask("cho/pc", pull_line(none)).contains("寛治")
    expect pull("ann/laptop", before.cursor).withdrawn.is_empty()

    expect push("ann/pc", [use("寛治", 3), mark_private("寛治")]) == saved
    later = pull("bob/pc", after.cursor)
    expect later.habits.is_empty() and later.withdrawn.is_empty()
  })
}

test "a word that's marked in the push that first uses it leaves no withdrawal" {
  with_server(() => {
    expect push("ann/pc", [use("寛治", 2), mark_private("寛治")]) == saved
    page = pull("bob/pc")
    expect page.habits.is_empty() and page.withdrawn.is_empty()
  })
}

test "a mark leaves a colleague's uses of the same word alone" {
  with_server(() => {
    expect push("ann/pc", [use("寛治", 2), mark_private("寛治")]) == saved
    expect push("bob/pc", [use("寛治", 5)]) == saved
    expect ranked("ann/pc") == "寛治 12000 (2, 5)"
    expect ranked("cho/pc") == "寛治 10000 (0, 5)"
    expect tallies_in(pull("cho/pc")) == "寛治 bob/pc=5"
  })
}

test "a mark and a colleague's forget at once end the same in either order" {
  with_server(() => {
    expect push("ann/pc", [use("寛治", 2)]) == saved
    forget = forget_word(pull("bob/pc"), "寛治")
    simulate(only: [], () => {
      _ = tasks.all(
        () => push("bob/pc", [encoded(forget)]),
        () => push("ann/pc", [mark_private("寛治")]),
      )
    })

    expect tallies_in(pull("ann/pc")) == "寛治 ann/pc=2-2"
    expect tallies_in(pull("bob/pc")) == ""
  })
}

// This runs many times, with a crash, a power loss or a bad disk at each write and sync in turn.
test "whatever fails, a word is never saved without the mark that was pushed with it" {
  with_server(() => {
    changes = [use("寛治", 2), mark_private("寛治")]
    reply = simulate(() => push("ann/pc", changes))
    expect pull("bob/pc").habits.is_empty()
    own = ranked("ann/pc")
    expect own == "寛治 2000 (2, 0)" or (own == "" and reply != saved)

    expect push("ann/pc", changes) == saved
    restart_after_power_loss()
    expect ranked("ann/pc") == "寛治 2000 (2, 0)"
    expect ranked("bob/pc") == ""
  })
}

test "another form of a private word can't get past its mark" {
  with_server(() => {
    expect push("ann/pc", [mark_private("ガン")]) == saved
    expect code_of(push("ann/laptop", [use("カ\u{3099}ン", 1)])) == "bad_request"
    expect code_of(push("ann/laptop", [use("ガン", 1).replace("かんじ", "カンジ")]))
      == "bad_request"
    expect pull("bob/pc").habits.is_empty()
  })
}

test "the old form of a kanji has its own counts and its own mark" {
  with_server(() => {
    (usual, older) = ("\u{795e}田", "\u{fa19}田")
    changes = [use(usual, 1, "かんだ"), use(older, 2, "かんだ"), mark_private(older, "かんだ")]
    expect push("ann/pc", changes) == saved
    expect ranked("ann/pc", "かんだ") == "{older} 2000 (2, 0), {usual} 1000 (1, 0)"
    expect ranked("bob/pc", "かんだ") == "{usual} 10000 (0, 1)"
  })
}
