fn habit_of(edits: [Edit]) -> Habit {
  var habit = Habit()
  for change in edits { habit = habit.merged(change) }
  habit
}

test "each device keeps the highest count that it has reported" {
  habit = habit_of([:use("pc", 5), :use("laptop", 2), :use("pc", 3), :use("pc", 5)])
  expect habit.tally("pc").uses == 5
  expect habit.tally("laptop").uses == 2
}

expect habit_of([:use("pc", 0)]) == Habit()

test "a forget cancels the uses that it names, and no later ones" {
  habit = habit_of([:use("pc", 5), :use("laptop", 2), :forget("pc", 3)])
  expect habit.tally("pc") == Tally { uses: 5, forgotten: 3 }
  expect habit.weight() == 4
}

test "a forget may arrive before the uses that it cancels" {
  expect habit_of([:forget("pc", 3), :use("pc", 2)]).weight() == 0
  expect habit_of([:forget("pc", 3), :use("pc", 4)]).weight() == 1
}

test "two forgets of the same uses cancel them once" {
  expect habit_of([:use("pc", 9), :forget("pc", 4), :forget("pc", 3)]).weight() == 5
}
