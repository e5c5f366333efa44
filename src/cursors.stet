// Cursors, with which a device says how much of the feed it has.
//
// A version alone won't do. After a restore from a backup, the same versions are given to other
// changes, and a device would skip those without knowing. So a cursor also names the run of the
// program that issued it, and is good only if the data has that run, up to that version.
import server/store
import ./dictionary { Version }

pub type Runs {
  current: Text? = none,
  last_versions: store.Table<Text, Version> = store.Table(),  // where each earlier run ended
}

pub Runs is store.Tables

pub fn Runs.new() -> Runs { Runs {} }

// `id` has to be new, even to runs that a restore has erased. `latest` is the feed's last version.
pub fn Runs.begin(edit self, id: Str, latest: Version) {
  if @current is some(previous) { @last_versions.put(previous, latest) }
  @current = id
}

pub fn Runs.cursor_at(self, version: Version) -> Text {
  run = @current else panic("main begins a run before it listens")
  "{version}@{run}"
}

// Returns none unless the cursor is a point in this data's own history.
pub fn Runs.version_at(self, cursor: Str, latest: Version) -> Version? {
  (digits, rest) = cursor.cut('@')
  run = try rest
  version = try Size.of(try digits.parse_digits(10))
  last = if @current == run { latest } else { try @last_versions.get(run) }
  if version <= last { version } else { none }
}
