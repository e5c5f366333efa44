test "a cursor stays good through later runs" {
  var runs = Runs()
  runs.begin("monday", 0)
  cursor = runs.cursor_at(7, 7)
  expect runs.version_at(cursor, 7) == 7

  runs.begin("tuesday", 7)
  expect runs.version_at(cursor, 9) == 7
}

test "after a restore, a cursor is good only if it's no later than the backup" {
  var runs = Runs()
  runs.begin("monday", 0)
  var restored = copy runs  // The backup is taken at version 5.
  at_backup = runs.cursor_at(5, 5)
  after_backup = runs.cursor_at(each(5, 6), 6)
  runs.begin("tuesday", 6)
  next_day = runs.cursor_at(6, 6)

  restored.begin("wednesday", 5)
  expect restored.version_at(at_backup, 100) == 5
  expect restored.version_at(after_backup, 100) is none
  expect restored.version_at(next_day, 100) is none
}

test "a made-up cursor is refused" {
  var runs = Runs()
  runs.begin("a", 0)
  cursor = each("", "1", "@a", "1@", "-1@a", "4@a", "1@b", "99999999999999999999@a")
  expect runs.version_at(cursor, 3) is none
  expect runs.version_at(each("1/@a", "/1@a", "2/1@a", "4/3@a", "1/4@a", "1/2/3@a"), 3) is none
}

test "a cursor reads back as its version, unless the feed is shorter than it was" (
  id: Text,
  ends: (Version, Version),
  latest: Version,
) {
  var runs = Runs()
  runs.begin(id, 0)
  (page_end, feed_end) = (min(ends.0, ends.1), max(ends.0, ends.1))
  version = each(page_end, feed_end)
  expected: Version? = if feed_end <= latest { version } else { none }
  expect runs.version_at(runs.cursor_at(version, feed_end), latest) == expected
}
