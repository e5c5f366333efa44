// What devices are given in place of the feed's versions: cursors, and ids for habits.
//
// A version mustn't leave the peer, since the gaps between those that a device saw would show where
// its colleagues' hidden changes are. So an id is a keyed hash of one, and a cursor is encrypted.
//
// After a restore from a backup, the same versions are given to other changes. So each run of the
// program has its own secret for the versions that it gives out. An id then never comes back for
// another habit, and a cursor is good only if the data has the same run at the version where the
// feed then ended. That can be past the end of the page, which skips the habits that later changes
// have moved on.
import codec
import sha256
import server/store
import ./dictionary { HabitId, Progress, Version }

const secret_size = 32
const digest_size = 16  // of an id, and of a cursor's tag
const versions_size = 3 * 8

pub type Secret = List<u8> where it.size == secret_size

pub fn new_secret() -> Secret { Secret(Random.bytes(secret_size)) }

// Each run's secret, by the first version that it's for. The first run's is at 0, so it's also for
// whatever an earlier version of the program saved.
pub type Runs { secrets: store.Table<Version, Secret> = store.Table() }

pub Runs is store.Tables { removed = ["current", "last_versions"] }

pub fn Runs.new() -> Runs { Runs {} }

pub fn Runs.is_empty(self) -> Bool { not @secrets.has(0) }

// Makes `run` the secret for the versions after `latest`, unless it already is. It has to be new to
// each run, even to those that a restore has erased.
pub fn Runs.record(edit self, run: Secret, latest: Version) {
  if @is_empty() {
    @secrets.put(0, run)
  } else if @secret_for(latest + 1) != run {
    @secrets.put(latest + 1, run)
  }
}

fn Runs.secret_for(self, version: Version) -> Secret {
  @secrets.all().through(version).reversed().first()?.value()
    else panic("main records the first run before it listens")
}

// The first byte of what's hashed keeps the three uses of a secret apart.
fn Runs.hash(self, version: Version, purpose: u8, message: [u8]) -> [u8; 32] {
  sha256.hmac_bytes(@secret_for(version), concat([[purpose], message]))
}

// ## Ids

pub type PublicId = Text

pub fn Runs.public_id(self, id: HabitId) -> PublicId {
  codec.base64_url(@hash(id, 'i', u64(id).be_bytes())[..digest_size])
}

// ## Cursors
// A cursor is a tag, and then three versions: the office's, the typist's own and the feed's end.
// The tag is a keyed hash of those, and is also the nonce that they're encrypted with, as in SIV.

// The cursor for a device that has come this far, in a feed that ends at `latest`.
pub fn Runs.cursor_at(self, progress: Progress, latest: Version) -> Text {
  var versions = List<u8>()
  for version in [progress.office, progress.own, latest] { versions.put_be64(u64(version)) }

  tag = @tag(versions, latest)
  codec.base64_url(tag + @masked(versions, tag))
}

// Returns none unless the cursor is a point in this data's own history.
pub fn Runs.progress_at(self, cursor: Str, latest: Version) -> Progress? {
  bytes = try codec.from_base64_exact(cursor, codec.base64_url_safe)
  if bytes.size != digest_size + versions_size { return none }

  tag = bytes[..digest_size]
  versions = @masked(bytes[digest_size..], tag)
  feed_end = try version_at(versions, 2)
  if not sha256.constant_time_eq(tag, @tag(versions, feed_end)) or latest < feed_end { return none }

  Progress { office: try version_at(versions, 0), own: try version_at(versions, 1) }
}

fn version_at(versions: [u8], index: Int) -> Version? { Size.of(try versions.be64(8 * index)) }

fn Runs.tag(self, versions: [u8], feed_end: Version) -> List<u8> {
  copy @hash(feed_end, 't', versions)[..digest_size]
}

// Encrypts or decrypts, with the first run's secret.
fn Runs.masked(self, versions: [u8], tag: [u8]) -> List<u8> {
  mask = @hash(0, 'm', tag)
  List.filled_by(versions_size, at => versions[at] ^ mask[at])
}
