// How much of the memory limit the saved data may grow into.
//
// The store has a limit of its own, at 75%. Past that it only takes changes of about a kilobyte,
// which isn't enough to mark a long word, and the runtime stops large pulls. The data can also take
// a little more once it's loaded again. So the peer stops growing well before that.
import serving
import ./dictionary { Change }

const percent_for_uses = 70

// The difference is the spare room, for marks, forgets and preferences.
const percent_for_the_rest = 73

// In a small peer, what's left below 75% wouldn't hold a pull of the longest words.
const held_back = 3 << 20

const page_size = 4 << 10

// Whether there's room if each of a push's changes adds a word. Each is allowed a page of memory,
// which the longest word fits in, so that a word's length makes no difference.
pub fn fits(changes: [Change], preferences: Size) -> Bool {
  has_uses = changes.any(change => change.action is :use(_, _))
  percent = if has_uses { percent_for_uses } else { percent_for_the_rest }
  not serving.lasts_past(percent, pages: held_back / page_size + changes.size + preferences)
}
