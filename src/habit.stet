// What one typist's devices have learned about one word, and how a change is merged into that.
//
// A device reports running totals, and never increments. Merging keeps the larger total, so a
// change can arrive late, or twice, without doing any harm.
import server/store
import ./names { Name }
import ./sums

pub type Count = Int where 0 <= it <= 1_000_000_000

// A device has used the word `uses` times, and the first `forgotten` of those no longer count.
pub data Tally { uses: Count = 0, forgotten: Count = 0 } where forgotten <= uses

pub fn Tally.remembered(self) -> Count { @uses - @forgotten }

pub type Edit =
  | use(device: Name, count: Count)     // The device has used the word this many times in all.
  | forget(device: Name, count: Count)  // Someone who had seen this many of its uses forgot them.
  | mark_private

// A count of 0 tells the peer nothing, and so adds no word.
pub fn Edit.is_zero_count(self) -> Bool { self is :use(_, 0) | :forget(_, 0) }

pub type Habit {
  pub readonly tallies: Map<Name, Tally> = Map(),
  pub readonly is_private: Bool = false,
  // False while the habit is known only from colleagues' forgets, since its mark may have been
  // lost. The default is for habits that were saved without this field, which stay shared.
  pub readonly is_vouched: Bool = true,
}

pub Habit is store.Row

pub fn Habit.new() -> Habit { Habit { is_vouched: false } }

// Whether the typist's colleagues may see it.
pub fn Habit.is_shared(self) -> Bool { @is_vouched and not @is_private }

pub fn Habit.tally(self, device: Name) -> Tally { @tallies.get(device) else Tally {} }

// The remembered uses on all of the typist's devices.
pub fn Habit.weight(self) -> Size {
  claim result == @remembered_uses()

  @tallies.values().sum(tally => tally.remembered())
}

pub spec fn Habit.remembered_uses(self) -> Int {
  claim result >= 0

  @tallies.entry_list().sum(entry => entry.value.uses - entry.value.forgotten)
}

// A habit consists of these numbers, and merging keeps the larger of each. A flag is a 0 or a 1.
pub type Part = uses(device: Name) | forgotten(device: Name) | mark | vouched

pub spec fn Habit.level(self, part: Part) -> Int {
  match part {
    :uses(device) => @tally(device).uses
    :forgotten(device) => @tally(device).forgotten
    :mark => if @is_private { 1 } else { 0 }
    :vouched => if @is_vouched { 1 } else { 0 }
  }
}

// The least that a part has to be once this change is in, whoever sent it.
pub spec fn Edit.level(self, part: Part) -> Int {
  match self {
    :use(device, count) => if part == :uses(device) { count } else { 0 }
    :forget(device, count) => if part == :uses(device) or part == :forgotten(device) {
      count
    } else {
      0
    }
    :mark_private => if part is :mark { 1 } else { 0 }
  }
}

// The claims' own term, so that a slip in `is_zero_count` can't change them too.
pub spec fn Edit.says_something(self) -> Bool { not (self is :use(_, 0) | :forget(_, 0)) }

pub proof fn saying_something_raises_a_level(change: Edit) {
  require change.says_something()
  claim any part: Part { change.level(part) > 0 }

  match change {
    :use(device, _) | :forget(device, _) => { prove change.level(:uses(device)) > 0 }
    :mark_private => { prove change.level(:mark) > 0 }
  }
}

pub fn Habit.merged(take self, change: Edit) -> Habit {
  claim every part: Part { result.level(part) == max(@level(part), change.level(part)) }
  claim result.includes(self)

  var habit = self
  match change {
    :use(device, count) => habit.raise(device, Tally { uses: count })
    // A use can't be seen before it's made, so this also tells of any that aren't reported yet.
    :forget(device, count) => habit.raise(device, Tally { uses: count, forgotten: count })
    :mark_private => habit.is_private = true
  }

  habit
}

// The habit once one of its typist's own devices has told of it.
pub fn Habit.vouched(take self) -> Habit { Habit { ..self, is_vouched: true } }

fn Habit.raise(edit self, device: Name, reported: Tally) {
  known = @tally(device)
  raised = Tally {
    uses: max(known.uses, reported.uses),
    forgotten: max(known.forgotten, reported.forgotten),
  }

  if raised != known { @tallies[device] = raised }
}

// Whether this has all of the uses, forgets and flags that `earlier` has.
pub fn Habit.includes(self, earlier: Habit) -> Bool {
  (@is_private or not earlier.is_private)
    and (@is_vouched or not earlier.is_vouched)
    and earlier.tallies.all((device, tally) => {
      tally.uses <= @tally(device).uses and tally.forgotten <= @tally(device).forgotten
    })
}

// ## What typists rely on

// A laptop that reports forgotten uses again brings none of them back.
pub proof fn old_report_revives_nothing(habit: Habit, device: Name, seen: Count, reported: Count) {
  require reported <= seen

  spec forgotten = habit.merged(:forget(device, seen))
  claim forgotten.merged(:use(device, reported)) == forgotten
}

// If a device has made `made` uses and a forgetter had seen `seen` of them, just the rest remain.
pub proof fn unseen_uses_survive(habit: Habit, device: Name, seen: Count, made: Count) {
  require habit.tally(device).forgotten <= seen <= made and habit.tally(device).uses <= made

  spec after = habit.merged(:forget(device, seen)).merged(:use(device, made))
  claim after.tally(device).remembered() == made - seen
}

pub proof fn order_and_repeats_do_not_matter(habit: Habit, a: Edit, b: Edit) {
  claim habit.merged(a).merged(b) == habit.merged(b).merged(a)
  claim habit.merged(a).merged(a) == habit.merged(a)
}

// The order in which the devices reported makes no difference to a habit's weight.
pub proof fn same_counts_weigh_alike(one: Habit, other: Habit) {
  require every part: Part { one.level(part) == other.level(part) }
  claim one.remembered_uses() == other.remembered_uses()

  prove every device: Name { one.tally(device) == other.tally(device) } by {
    prove one.level(:uses(device)) == other.level(:uses(device))
    prove one.level(:forgotten(device)) == other.level(:forgotten(device))
  }

  sums.ignores_order_and_zeros(
    one.tallies.entry_list(),
    other.tallies.entry_list(),
    entry => entry.value.uses - entry.value.forgotten,
  )
}
