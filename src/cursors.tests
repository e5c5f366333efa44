fn both_at(version: Version) -> Progress { Progress { office: version, own: version } }

test "a cursor stays good through later runs" {
  var runs = Runs()
  runs.begin("monday", 0)
  cursor = runs.cursor_at(both_at(7), 7)
  expect runs.progress_at(cursor, 7) == both_at(7)

  runs.begin("tuesday", 7)
  expect runs.progress_at(cursor, 9) == both_at(7)
}

test "after a restore, a cursor is good only if it's no later than the backup" {
  var runs = Runs()
  runs.begin("monday", 0)
  var restored = copy runs  // The backup is taken at version 5.
  at_backup = runs.cursor_at(both_at(5), 5)
  after_backup =
    runs.cursor_at(each(both_at(5), both_at(6), Progress { own: 5 }, Progress { own: 6 }), 6)
  runs.begin("tuesday", 6)
  next_day = runs.cursor_at(both_at(6), 6)

  restored.begin("wednesday", 5)
  expect restored.progress_at(at_backup, 100) == both_at(5)
  expect restored.progress_at(after_backup, 100) is none
  expect restored.progress_at(next_day, 100) is none
}

test "a made-up cursor is refused" {
  var runs = Runs()
  runs.begin("a", 0)
  cursor = each("", "1", "@a", "1@", "-1@a", "4@a", "1@b", "99999999999999999999@a")
  expect runs.progress_at(cursor, 3) is none
  expect runs.progress_at(each("1/@a", "/1@a", "2/1@a", "4/3@a", "1/4@a", "1/2/3@a"), 3) is none
  expect runs.progress_at(each("1,@a", ",1@a", "2,1@a", "1,4@a", "1,3/2@a", "1,2,3@a"), 3) is none
}

test "a cursor for the whole office has the form that devices already hold" {
  var runs = Runs()
  runs.begin("a", 0)
  (cursor, version) = each(("3@a", 3), ("2/3@a", 2))
  expect runs.cursor_at(both_at(version), 3) == cursor
  expect runs.progress_at(cursor, 3) == both_at(version)
}

test "a cursor reads back as its versions, unless the feed is shorter than it was" (
  id: Text,
  ends: [Version; 3],
  latest: Version,
) {
  var runs = Runs()
  runs.begin(id, 0)
  [first, second, feed_end] = ends.sorted() else panic("there are three")
  own = each(second, feed_end)
  progress = Progress { office: each(first, own), own }
  expected: Progress? = if feed_end <= latest { progress } else { none }
  expect runs.progress_at(runs.cursor_at(progress, feed_end), latest) == expected
}
