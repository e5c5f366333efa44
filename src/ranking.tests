// Each row is a spelling, with its personal uses and its office uses.
fn rank_rows(rows: [(WordText, Size, Size)]) -> List<Candidate> {
  rank(Map.of(rows, ((spelling, personal, office)) => (spelling, Usage { personal, office })))
}

fn order_of(rows: [(WordText, Size, Size)]) -> Text {
  rank_rows(rows).map(it => it.spelling).join(" ")
}

expect order_of([]) == ""

test "a score is a thousand for each of your uses, plus a share of ten thousand" {
  expect rank_rows([("漢字", 2, 10), ("感じ", 0, 30)]).map(it => it.score) == [7_500, 4_500]
  expect rank_rows([("漢字", 2, 0)]).map(it => it.score) == [2_000]
}

test "a newcomer gets the office's order, even where the shares round to nothing" {
  expect order_of([("a", 0, 1), ("b", 0, 2), ("c", 0, 1_000_000_000)]) == "c b a"
}

test "one slip doesn't beat the office, but ten uses do" {
  expect order_of([("漢字", 0, 1_000_000_000), ("幹事", 1, 0)]) == "漢字 幹事"
  expect order_of([("漢字", 0, 1_000_000_000), ("幹事", 10, 0)]) == "幹事 漢字"
}

test "a full tie goes by spelling" {
  expect order_of([("b", 1, 1), ("a", 1, 1)]) == "a b"
  expect order_of([("a", 1, 1), ("b", 1, 1)]) == "a b"
}

test "only the best thousand are listed" {
  candidates = rank_rows(List.filled_by(1_001, i => (WordText("{i}"), Size(i + 1), Size(0))))
  expect candidates.size == 1_000
  expect candidates.last()?.spelling == "1"
}
