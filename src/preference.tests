test "a later turn wins, whatever the choices are" {
  earlier = Preference { choice: each(Choice.all), turn: 1 }
  later = Preference { choice: each(Choice.all), turn: Turn(each(2, 1_000_000_000)) }
  expect later.beats(earlier) and not earlier.beats(later)
}

test "at the same turn, a block beats a pin, and a pin beats none" {
  wins: List<(Choice, Choice)> = [(:block, :pin), (:block, :neither), (:pin, :neither)]
  (one, other) = (each(Choice.all), each(Choice.all))
  expect Preference { choice: one, turn: 7 }.beats(Preference { choice: other, turn: 7 })
    == wins.has((one, other))
}
