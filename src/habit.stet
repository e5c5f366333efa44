// What one typist's devices have learned about one word, and how a change is merged into that.
//
// A device reports running totals, and never increments. Merging keeps the larger total, so a
// change can arrive late, or twice, without doing any harm.
import server/store
import ./names { Name }

pub type Count = Int where 0 <= it <= 1_000_000_000

// How often a device has used the word.
pub data Tally { uses: Count = 0 }

pub type Edit = use(device: Name, count: Count)

pub type Habit { pub readonly tallies: Map<Name, Tally> = Map() }

pub Habit is store.Row

pub fn Habit.new() -> Habit { Habit {} }

pub fn Habit.tally(self, device: Name) -> Tally { @tallies.get(device) else Tally {} }

// The uses on all of the typist's devices.
pub fn Habit.weight(self) -> Size { @tallies.values().sum(tally => tally.uses) }

pub fn Habit.merged(take self, change: Edit) -> Habit {
  var habit = self
  match change {
    :use(device, count) => habit.raise(device, Tally { uses: count })
  }

  habit
}

fn Habit.raise(edit self, device: Name, reported: Tally) {
  known = @tally(device)
  raised = Tally { uses: max(known.uses, reported.uses) }
  if raised != known { @tallies[device] = raised }
}
