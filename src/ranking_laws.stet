// A ranking as README.md defines it, and the proof that there's only one for given counts.
part of ranking

spec fn exact_score(usage: Usage, office_total: Int) -> Int {
  1_000 * usage.personal + if office_total > 0 { 10_000 * usage.office / office_total } else { 0 }
}

spec fn office_uses(usages: Map<WordText, Usage>) -> Int {
  usages.entry_list().sum(entry => entry.value.office)
}

// A candidate whose score has no limit.
spec data Standing { spelling: WordText, score: Int, personal: Int, office: Int }

spec fn Candidate.standing(self) -> Standing {
  Standing { spelling: @spelling, score: @score, personal: @personal, office: @office }
}

spec fn standing_of(spelling: WordText, usage: Usage, office_total: Int) -> Standing {
  Standing {
    spelling,
    score: exact_score(usage, office_total),
    personal: usage.personal,
    office: usage.office,
  }
}

spec fn Standing.beats(self, other: Standing) -> Bool {
  if @score != other.score { return @score > other.score }
  if @personal != other.personal { return @personal > other.personal }
  if @office != other.office { return @office > other.office }
  @spelling < other.spelling
}

// Whether the list has the best 1,000 of the spellings, in order, each with its counts and score.
pub spec fn is_ranking_of(list: [Candidate], usages: Map<WordText, Usage>) -> Bool {
  total = office_uses(usages)
  list.size == min(usages.size, 1_000)
    and (every it in list {
      usages.get(it.spelling) is some(usage)
        and it.standing() == standing_of(it.spelling, usage, total)
    })
    and (every later in 0..list.size {
      every earlier in 0..later { list[earlier].standing().beats(list[later].standing()) }
    })
    and every spelling, usage in usages {
      (any it in list { it.spelling == spelling })
        or every it in list { it.standing().beats(standing_of(spelling, usage, total)) }
    }
}

// The order in which the spellings were found makes no difference.
pub proof fn same_usages_rank_alike(one: Map<WordText, Usage>, other: Map<WordText, Usage>) {
  require one == other
  claim best_of(one, Map()) == best_of(other, Map())

  permutation_of_equal_maps(one, other)
  lists_agree(best_of(one, Map()), best_of(other, Map()), one, other, best_of(one, Map()).size)
}

proof fn lists_agree(
  first: [Candidate],
  second: [Candidate],
  one: Map<WordText, Usage>,
  other: Map<WordText, Usage>,
  count: Int,
) {
  require one == other and office_uses(one) == office_uses(other)
  require is_ranking_of(first, one) and is_ranking_of(second, other)
  require 0 <= count <= first.size
  claim every at in 0..count { first[at] == second[at] }

  if count > 0 {
    lists_agree(first, second, one, other, count - 1)
    next_is_no_worse(first, second, one, other, count - 1)
    next_is_no_worse(second, first, other, one, count - 1)
  }
}

// Where two rankings agree so far, one's next candidate is in the rest of the other, or left out.
proof fn next_is_no_worse(
  first: [Candidate],
  second: [Candidate],
  one: Map<WordText, Usage>,
  other: Map<WordText, Usage>,
  next: Int,
) {
  require one == other and office_uses(one) == office_uses(other)
  require is_ranking_of(first, one) and is_ranking_of(second, other)
  require 0 <= next < first.size and every at in 0..next { first[at] == second[at] }
  claim first[next] == second[next] or second[next].standing().beats(first[next].standing())

  spec rival = first[next]
  prove other.get(rival.spelling) is some(usage)
    and rival.standing() == standing_of(rival.spelling, usage, office_uses(other))
}
