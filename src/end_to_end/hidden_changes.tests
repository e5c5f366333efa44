// What Bob is sent gives away nothing of his colleagues' private words and preferences. Each test
// compares two offices that differ only in those.
import server/scenarios
import ../main { with_server }
import ../scene {
  ask, lose_data, mark_private, numbered, page_in, prefer, pull_line, push, ranked, saved,
  tallies_in, use,
}
import ../worlds

with scenarios

// ## Whose push had a hidden change

// Ann and then Cho push two shared words, and one of them has `hidden` at the position `at`.
// Returns what Bob pulls from a new peer afterward.
fn pull_beside(hidden: [Text], device: Str, at: Size) -> List<Text> {
  lose_data()
  for sender in ["ann/pc", "cho/pc"] {
    shared: List<Text> = [use("野菜", 1, "やさい"), use("山梨", 1, "やまなし")]
    changes = if sender == device { shared[..at] + hidden + shared[at..] } else { shared }
    expect push(sender, changes) == saved
  }

  reply = ask("bob/pc", pull_line(none))
  page = page_in(reply)
  expect tallies_in(page) == "野菜 ann/pc=1, 山梨 ann/pc=1, 野菜 cho/pc=1, 山梨 cho/pc=1"
  expect page.withdrawn.is_empty() and not page.more
  expect ranked("bob/pc", "やさい") == "野菜 10000 (0, 2)" and ranked("bob/pc", "やまい") == ""
  [reply]
}

test "a pull doesn't show whose push had a private word or a block, or where in it" {
  with_server(() => {
    hidden: List<Text> = each(
      [mark_private("病", "やまい"), use("病", 1, "やまい")],
      [prefer("病", "block", 1, "やまい")],
    )
    (device, at) = (each("ann/pc", "cho/pc"), Size(each(0..=2)))
    worlds.expect_same(is_first => if is_first {
      pull_beside(hidden, "ann/pc", 1)
    } else {
      pull_beside(hidden, device, at)
    })
  })
}

// Ann uploads 5,000 readings in order. After every 250th, starting from `first`, is a private one.
// Returns the pages that Bob then pulls.
fn pull_sorted_upload(first: Int) -> List<Text> {
  lose_data()
  readings = numbered(5_000)
  for batch in readings.chunks(500) {
    var changes = List<Text>()
    for at, reading in batch {
      changes.push(use("字", 1, reading))
      if at % 250 == first {
        changes += [mark_private("字", "{reading}+"), use("字", 1, "{reading}+")]
      }
    }

    expect push("ann/pc", changes) == saved
  }

  pages = pages_for("bob/pc")
  expect pages.flat_map(page => page_in(page).habits).map(habit => Text(habit.reading)) == readings
  expect pages_for("ann/pc").sum(page => page_in(page).habits.size) == 5_020
  pages
}

fn pages_for(device: Str) -> List<Text> {
  var pages = List<Text>(), cursor: Text? = none
  loop {
    reply = ask(device, pull_line(cursor))
    page = page_in(reply)
    pages.push(reply)
    if not page.more { return pages }
    cursor = page.cursor
  }
}

test "the pages of a sorted upload don't show where its private readings are" {
  set_time_limit(120s)
  with_server(() => {
    worlds.expect_same(is_first => pull_sorted_upload(if is_first { 100 } else { 249 }))
  })
}

// ## Offices that are played step by step

test "nothing that Bob is sent depends on his colleagues' private words" (steps: worlds.Steps) {
  with_server(() => worlds.expect_same(is_first => worlds.play(steps, is_first)))
}

test "Bob is sent the same in two worlds whose private words are chosen to differ" {
  steps = worlds.differing_steps()
  with_server(() => worlds.expect_same(is_first => worlds.play(steps, is_first)))
}

test "Bob is sent the same whether or not Ann has a preference for a word that she shares" {
  steps = worlds.differing_preferences()
  with_server(() => worlds.expect_same(is_first => worlds.play(steps, is_first)))
}

test "Bob is sent the same whoever's upload had a secret, even if he pulled before a restore" {
  steps = worlds.differing_uploads()
  with_server(() => worlds.expect_same(is_first => worlds.play(steps, is_first)))
}
