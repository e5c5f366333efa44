// Each row is a spelling, with its personal uses and its office uses.
fn rank_rows(
  rows: [(WordText, Size, Size)],
  choices: [(WordText, Choice)] = [],
) -> List<Candidate> {
  usages = Map.of(rows, ((spelling, personal, office)) => (spelling, Usage { personal, office }))
  rank(usages, Map.of_pairs(choices))
}

fn order_of(rows: [(WordText, Size, Size)], choices: [(WordText, Choice)] = []) -> Text {
  rank_rows(rows, choices).map(it => it.spelling).join(" ")
}

expect order_of([]) == ""

test "a score is a thousand for each of your uses, plus a share of ten thousand" {
  expect rank_rows([("漢字", 2, 10), ("感じ", 0, 30)]).map(it => it.score) == [7_500, 4_500]
  expect rank_rows([("漢字", 2, 0)]).map(it => it.score) == [2_000]
}

test "a newcomer gets the office's order, even where the shares round to nothing" {
  expect order_of([("a", 0, 1), ("b", 0, 2), ("c", 0, 1_000_000_000)]) == "c b a"
}

test "one slip doesn't beat the office, but ten uses do" {
  expect order_of([("漢字", 0, 1_000_000_000), ("幹事", 1, 0)]) == "漢字 幹事"
  expect order_of([("漢字", 0, 1_000_000_000), ("幹事", 10, 0)]) == "幹事 漢字"
}

test "a full tie goes by spelling" {
  expect order_of([("b", 1, 1), ("a", 1, 1)]) == "a b"
  expect order_of([("a", 1, 1), ("b", 1, 1)]) == "a b"
}

test "only the best thousand are listed" {
  candidates = rank_rows(List.filled_by(1_001, i => (WordText("{i}"), Size(i + 1), Size(0))))
  expect candidates.size == 1_000
  expect candidates.last()?.spelling == "1"
}

test "a blocked spelling takes none of the office's points" {
  expect rank_rows([("a", 9, 97), ("b", 0, 3)], [("a", :block)]).map(it => it.score) == [10_000]
  expect rank_rows([("a", 0, 97), ("b", 2, 0)], [("a", :block)]).map(it => it.score) == [2_000]
}

test "pinned spellings come first, in the usual order" {
  rows: List<(WordText, Size, Size)> = [("a", 1_000_000_000, 9), ("b", 0, 1), ("c", 1, 0)]
  expect order_of(rows, [("e", :pin), ("d", :pin), ("b", :pin), ("c", :pin)]) == "c b d e a"
}

expect order_of([("a", 1, 0)], [("a", :neither), ("b", :neither), ("c", :block)]) == "a"

test "the best thousand are taken after blocks and pins" {
  rows = List.filled_by(1_002, i => (WordText("{i}"), Size(i + 1), Size(0)))
  candidates = rank_rows(rows, [("0", :pin), ("1001", :block), ("1000", :block)])
  expect candidates.size == 1_000
  expect (candidates[0].spelling, candidates[1].spelling, candidates[999].spelling)
    == ("0", "999", "1")
}
