fn habit_of(edits: [Edit]) -> Habit {
  var habit = Habit()
  for change in edits { habit = habit.merged(change) }
  habit
}

test "each device keeps the highest count that it has reported" {
  habit = habit_of([:use("pc", 5), :use("laptop", 2), :use("pc", 3), :use("pc", 5)])
  expect habit.tally("pc").uses == 5
  expect habit.tally("laptop").uses == 2
}

expect habit_of([:use("pc", 0)]) == Habit()
