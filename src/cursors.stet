// Cursors, with which a device says how much of the feed it has.
//
// A version alone won't do. After a restore from a backup, the same versions are given to other
// changes, and a device would skip those without knowing. So a cursor also names the run of the
// program that issued it, and is good only if the data has that run, as far as the feed then went.
// That can be past the end of the page, which skips the habits that later changes have moved on.
import server/store
import ./dictionary { Version }

pub type Runs {
  current: Text? = none,
  last_versions: store.Table<Text, Version> = store.Table(),  // where each earlier run ended
}

pub Runs is store.Tables

pub fn Runs.new() -> Runs { Runs {} }

// `id` has to be new, even to runs that a restore has erased. `latest` is the feed's last version.
pub fn Runs.begin(edit self, id: Str, latest: Version) {
  if @current is some(previous) { @last_versions.put(previous, latest) }
  @current = id
}

// The cursor for a page that ends at `version`, in a feed that ends at `latest`.
pub fn Runs.cursor_at(self, version: Version, latest: Version) -> Text {
  run = @current else panic("main begins a run before it listens")
  if version == latest { "{version}@{run}" } else { "{version}/{latest}@{run}" }
}

// Returns none unless the cursor is a point in this data's own history.
pub fn Runs.version_at(self, cursor: Str, latest: Version) -> Version? {
  (position, rest) = cursor.cut('@')
  run = try rest
  (page_end, feed_end) = position.cut('/')
  version = try parse_version(page_end)
  needed = try parse_version(feed_end else page_end)
  last = if @current == run { latest } else { try @last_versions.get(run) }
  if version <= needed <= last { version } else { none }
}

fn parse_version(digits: Str) -> Version? { Size.of(try digits.parse_digits(10)) }
