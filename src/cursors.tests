fn both_at(version: Version) -> Progress { Progress { office: version, own: version } }

fn first_run() -> Runs {
  var runs = Runs()
  runs.record(new_secret(), 0)
  runs
}

test "a cursor and an id stay good through later runs" {
  var runs = first_run()
  (cursor, id) = (runs.cursor_at(both_at(7), 7), runs.public_id(7))
  expect runs.progress_at(cursor, 7) == both_at(7)

  runs.record(new_secret(), 7)
  expect runs.progress_at(cursor, 9) == both_at(7) and runs.public_id(7) == id
}

test "after a restore, a cursor is good only if it's no later than the backup" {
  var runs = first_run()
  var restored = copy runs  // The backup is taken at version 5.
  at_backup = runs.cursor_at(both_at(5), 5)
  after_backup =
    runs.cursor_at(each(both_at(5), both_at(6), Progress { own: 5 }, Progress { own: 6 }), 6)
  runs.record(new_secret(), 6)
  next_day = runs.cursor_at(both_at(6), 6)

  restored.record(new_secret(), 5)
  expect restored.progress_at(at_backup, 100) == both_at(5)
  expect restored.progress_at(after_backup, 100) is none
  expect restored.progress_at(next_day, 100) is none
}

test "no id comes twice, even if a restore gives its version to another habit" {
  runs = first_run()
  var restored = copy runs, ids = Set<PublicId>()
  restored.record(new_secret(), 5)
  for version in 1..=300 { expect ids.add(runs.public_id(version)) }
  for version in 1..=300 { expect ids.add(restored.public_id(version)) == (version > 5) }
}

test "a made-up cursor is refused" (cursor: Text) {
  runs = first_run()
  expect runs.progress_at(cursor, 3) is none
  expect runs.progress_at(each("", "1", "3@a", "2/3@a", "1,2/3@a", "A".repeat(54)), 3) is none
  expect runs.progress_at(first_run().cursor_at(both_at(3), 3), 3) is none
}

test "a cursor is refused if any of it is changed" {
  runs = first_run()
  bytes = codec.from_base64(runs.cursor_at(Progress { office: 2, own: 4 }, 6)) else panic("base64")
  for bit in 0..8 * bytes.size {
    var changed = copy bytes
    changed[bit / 8] ^= 1 << (bit % 8)
    expect runs.progress_at(codec.base64_url(changed), 1 << 56) is none
  }
}

// By chance, about one in 256 of their bytes are the same.
test "the cursors and ids of neighboring versions have nothing in common" {
  runs = first_run()
  made = List.filled_by(
    101,
    at => [runs.cursor_at(both_at(at), 100), runs.public_id(at)].flat_map(
      text => codec.from_base64(text) else panic("base64")
    ),
  )
  for byte in 0..made[0].size {
    expect List.filled_by(100, at => made[at][byte] == made[at + 1][byte]).count(it => it) < 15
  }
}

test "a cursor reads back as its versions, unless the feed is shorter than it was" (
  ends: [Version; 3],
  latest: Version,
) {
  runs = first_run()
  [first, second, feed_end] = ends.sorted() else panic("there are three")
  own = each(second, feed_end)
  progress = Progress { office: each(first, own), own }
  expected: Progress? = if feed_end <= latest { progress } else { none }
  expect runs.progress_at(runs.cursor_at(progress, feed_end), latest) == expected
}
