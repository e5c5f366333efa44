// How much of the memory limit the saved data may grow into.
//
// The store has a limit of its own, at 75%. Past that it only takes changes of about a kilobyte,
// which isn't enough to mark a long word, and the runtime stops large pulls. The data can also take
// a little more once it's loaded again. So the peer stops growing well before that.
import runtime

// A share of the limit, less some megabytes. In a small peer, a share alone wouldn't leave room for
// a pull of the longest words, or for what loading adds. The difference between the two rows is the
// spare room, for marks, forgets and preferences.
pub table Need | percent: Int | megabytes: Int {
  uses         | 70           | 4
  no_uses      | 73           | 3
}

// The longest word fits in this. Every change is allowed it, so that length makes no difference.
const bytes_per_change = 4 << 10

// How much room there was when the dictionary was at the version `latest`.
pub data Room { changes: Int, latest: Size }

pub fn measure(need: Need, latest: Size) -> Room {
  limit = runtime.read(:memory_limit) else Int.max_value()
  used = runtime.read(:memory_long_lived) else 0
  free = limit / 100 * need.percent - (need.megabytes << 20) - used
  Room { changes: free / bytes_per_change, latest }
}

// Whether a push fits, now that the dictionary is at `latest`. Those that came in ahead of it may
// have taken the room. They're overestimated, so they aren't held against a single change.
pub fn Room.fits(self, changes: Size, latest: Size) -> Bool {
  ahead = if changes > 1 { latest - @latest } else { 0 }
  ahead + changes <= @changes
}
