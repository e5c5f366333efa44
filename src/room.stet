// When a push is refused for lack of memory. `Room.refuses` is the rule, and all of it is here.
//
// The store has a limit of its own, at 75%. Past that it only takes changes of about a kilobyte,
// which isn't enough to mark a long word, and the runtime stops large pulls. The data can also take
// a little more once it's loaded again. So the peer stops growing well before that.
import runtime
import ./dictionary { Change, Dictionary, Push, Version }

// How far each kind of push may fill memory: a share of the limit, less some megabytes. In a small
// peer, a share alone wouldn't leave room for a pull of the longest words, or for what loading
// adds. The difference between the two rows is the spare room, for marks, forgets and preferences.
table Need | percent: Int | megabytes: Int {
  uses     | 70           | 4
  no_uses  | 73           | 3
}

// The longest word fits in this. Every change is allowed it, so that length makes no difference.
const bytes_per_change = 4 << 10

// The room that there was for one push, when the dictionary was at the version `measured_at`.
pub type Room { need: Need, free_changes: Int, measured_at: Version }

pub fn measure(push: Push, latest: Version) -> Room {
  has_uses = push.changes.any(change => change.action is :use(_, _))
  need: Need = if has_uses { :uses } else { :no_uses }
  limit = runtime.read(:memory_limit) else Int.max_value()
  used = runtime.read(:memory_long_lived) else 0
  free_bytes = limit / 100 * need.percent - (need.megabytes << 20) - used
  Room { need, free_changes: free_bytes / bytes_per_change, measured_at: latest }
}

// A typist can still forget, hide, pin or block a word when the store itself is full.
pub fn Room.may_pass_store_limit(self) -> Bool { @need is :no_uses }

// A push is refused if it doesn't fit, unless it only changes what its sender already has.
pub fn Room.refuses(self, push: Push, dictionary: Dictionary) -> Bool {
  claim result == (adds_data returned true)

  push_size = push.changes.size + push.preferences.size
  not @fits(push_size, dictionary.latest) and adds_data(push, dictionary)
}

// Other pushes may have been merged while this one waited its turn, and have taken some of the
// room. Each version that they took is counted as a change of the longest word, which is far more
// memory than most take. That could refuse a single mark while there's still spare room, so a push
// of one change goes by the measurement alone.
fn Room.fits(self, push_size: Size, latest: Version) -> Bool {
  taken_since = if push_size > 1 { latest - @measured_at } else { 0 }
  taken_since + push_size <= @free_changes
}

// Whether the push gives its sender a new word, a new preference, or a device's first use of a
// word. It looks up nothing of a colleague's, so a refusal can't tell of that.
fn adds_data(push: Push, dictionary: Dictionary) -> Bool {
  push.preferences.any(it => not dictionary.has_preference(push.sender, it))
    or push.changes.any(change => change.key.1 == push.sender and is_new(change, dictionary))
}

fn is_new(change: Change, dictionary: Dictionary) -> Bool {
  if change.action.is_zero_count() { return false }

  match change.action {
    :use(device, _) => not dictionary.has_tally(change.key, device)
    :forget(_, _) | :mark_private => not dictionary.has_habit(change.key)
  }
}
