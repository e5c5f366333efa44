// What one typist's devices have learned about one word, and how a change is merged into that.
//
// A device reports running totals, and never increments. Merging keeps the larger total, so a
// change can arrive late, or twice, without doing any harm.
import server/store
import ./names { Name }

pub type Count = Int where 0 <= it <= 1_000_000_000

// A device has used the word `uses` times, and the first `forgotten` of those no longer count.
pub data Tally { uses: Count = 0, forgotten: Count = 0 } where forgotten <= uses

pub fn Tally.remembered(self) -> Count { @uses - @forgotten }

pub type Edit =
  | use(device: Name, count: Count)     // The device has used the word this many times in all.
  | forget(device: Name, count: Count)  // Someone who had seen this many of its uses forgot them.
  | mark_private

pub type Habit {
  pub readonly tallies: Map<Name, Tally> = Map(),
  pub readonly is_private: Bool = false,
}

pub Habit is store.Row

pub fn Habit.new() -> Habit { Habit {} }

pub fn Habit.tally(self, device: Name) -> Tally { @tallies.get(device) else Tally {} }

// The remembered uses on all of the typist's devices.
pub fn Habit.weight(self) -> Size { @tallies.values().sum(tally => tally.remembered()) }

pub fn Habit.merged(take self, change: Edit) -> Habit {
  var habit = self
  match change {
    :use(device, count) => habit.raise(device, Tally { uses: count })
    // A use can't be seen before it's made, so this also tells of any that aren't reported yet.
    :forget(device, count) => habit.raise(device, Tally { uses: count, forgotten: count })
    :mark_private => habit.is_private = true
  }

  habit
}

fn Habit.raise(edit self, device: Name, reported: Tally) {
  known = @tally(device)
  raised = Tally {
    uses: max(known.uses, reported.uses),
    forgotten: max(known.forgotten, reported.forgotten),
  }

  if raised != known { @tallies[device] = raised }
}
