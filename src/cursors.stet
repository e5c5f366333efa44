// Cursors, with which a device says how much of the feed it has.
//
// A version alone won't do. After a restore from a backup, the same versions are given to other
// changes, and a device would skip those without knowing. So a cursor also names the run of the
// program that issued it, and is good only if the data has that run, as far as the feed then went.
// That can be past the end of the page, which skips the habits that later changes have moved on.
//
// A cursor is `OFFICE,OWN/FEED_END@RUN`. The second and third versions are each left out if they're
// the same as the one before.
import server/store
import ./dictionary { Progress, Version }

pub type Runs {
  current: Text? = none,
  last_versions: store.Table<Text, Version> = store.Table(),  // where each earlier run ended
}

pub Runs is store.Tables

pub fn Runs.new() -> Runs { Runs {} }

// `id` has to be new, even to runs that a restore has erased. `latest` is the feed's last version.
pub fn Runs.begin(edit self, id: Str, latest: Version) {
  if @current is some(previous) { @last_versions.put(previous, latest) }
  @current = id
}

// The cursor for a device that has come this far, in a feed that ends at `latest`.
pub fn Runs.cursor_at(self, progress: Progress, latest: Version) -> Text {
  run = @current else panic("main begins a run before it listens")
  own = if progress.own == progress.office { "" } else { ",{progress.own}" }
  feed_end = if latest == progress.own { "" } else { "/{latest}" }
  "{progress.office}{own}{feed_end}@{run}"
}

// Returns none unless the cursor is a point in this data's own history.
pub fn Runs.progress_at(self, cursor: Str, latest: Version) -> Progress? {
  (position, rest) = cursor.cut('@')
  run = try rest
  (page_ends, feed_end) = position.cut('/')
  (office_end, own_end) = page_ends.cut(',')
  office = try parse_version(office_end)
  own = if own_end is some(digits) { try parse_version(digits) } else { office }
  needed = if feed_end is some(digits) { try parse_version(digits) } else { own }
  last = if @current == run { latest } else { try @last_versions.get(run) }
  if office <= own <= needed <= last { Progress { office, own } } else { none }
}

fn parse_version(digits: Str) -> Version? { Size.of(try digits.parse_digits(10)) }
