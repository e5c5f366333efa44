// A ranking as README.md defines it, and the proof that there's only one for given counts and
// choices.
part of ranking

// The counts that a spelling is offered with, if it's offered.
spec fn offer_of(
  usages: Map<WordText, Usage>,
  choices: Map<WordText, Choice>,
  spelling: WordText,
) -> Usage? {
  match (choices.get(spelling), usages.get(spelling)) {
    (some(:block), _) => none
    (some(:pin), none) => Usage { personal: 0, office: 0 }
    (_, usage) => usage
  }
}

spec fn exact_score(usage: Usage, office_total: Int) -> Int {
  1_000 * usage.personal + if office_total > 0 { 10_000 * usage.office / office_total } else { 0 }
}

spec fn office_uses(usages: Map<WordText, Usage>) -> Int {
  usages.entry_list().sum(entry => entry.value.office)
}

// A candidate whose score has no limit.
spec data Standing { spelling: WordText, score: Int, personal: Int, office: Int, pinned: Bool }

spec fn Candidate.standing(self) -> Standing {
  Standing {
    spelling: @spelling,
    score: @score,
    personal: @personal,
    office: @office,
    pinned: @pinned,
  }
}

spec fn standing_of(
  spelling: WordText,
  usage: Usage,
  office_total: Int,
  choices: Map<WordText, Choice>,
) -> Standing {
  Standing {
    spelling,
    score: exact_score(usage, office_total),
    personal: usage.personal,
    office: usage.office,
    pinned: choices.get(spelling) is some(:pin),
  }
}

spec fn Standing.beats(self, other: Standing) -> Bool {
  if @pinned != other.pinned { return @pinned }
  if @score != other.score { return @score > other.score }
  if @personal != other.personal { return @personal > other.personal }
  if @office != other.office { return @office > other.office }
  @spelling < other.spelling
}

// Whether the list has the best 1,000 of the spellings, in order, each with its counts and score.
pub spec fn is_ranking_of(
  list: [Candidate],
  usages: Map<WordText, Usage>,
  choices: Map<WordText, Choice>,
) -> Bool {
  total = office_uses(usages)
  list.size == min(usages.size, 1_000)
    and (every it in list {
      usages.get(it.spelling) is some(usage)
        and it.standing() == standing_of(it.spelling, usage, total, choices)
    })
    and (every later in 0..list.size {
      every earlier in 0..later { list[earlier].standing().beats(list[later].standing()) }
    })
    and every spelling, usage in usages {
      (any it in list { it.spelling == spelling }) or every it in list {
        it.standing().beats(standing_of(spelling, usage, total, choices))
      }
    }
}

// The order in which the spellings and the choices were found makes no difference.
pub proof fn same_usages_rank_alike(
  one: Map<WordText, Usage>,
  other: Map<WordText, Usage>,
  choices: Map<WordText, Choice>,
  other_choices: Map<WordText, Choice>,
) {
  require one == other and choices == other_choices
  claim rank(one, choices) == rank(other, other_choices)

  spec first = rank(one, choices)
  spec offered = on_offer(one, choices)
  spec other_offered = on_offer(other, other_choices)
  prove every spelling: WordText { offered.get(spelling) == other_offered.get(spelling) }
  permutation_of_equal_maps(offered, other_offered)
  spec second = rank(other, other_choices)
  same_choices_will_do(second, other_offered, other_choices, choices)
  lists_agree(first, second, offered, other_offered, choices, first.size)
}

proof fn same_choices_will_do(
  list: [Candidate],
  usages: Map<WordText, Usage>,
  one: Map<WordText, Choice>,
  other: Map<WordText, Choice>,
) {
  require one == other and is_ranking_of(list, usages, one)
  claim is_ranking_of(list, usages, other)

  prove every spelling: WordText { one.get(spelling) == other.get(spelling) }
}

proof fn lists_agree(
  first: [Candidate],
  second: [Candidate],
  one: Map<WordText, Usage>,
  other: Map<WordText, Usage>,
  choices: Map<WordText, Choice>,
  count: Int,
) {
  require one == other and office_uses(one) == office_uses(other)
  require is_ranking_of(first, one, choices) and is_ranking_of(second, other, choices)
  require 0 <= count <= first.size
  claim every at in 0..count { first[at] == second[at] }

  if count > 0 {
    lists_agree(first, second, one, other, choices, count - 1)
    next_is_no_worse(first, second, one, other, choices, count - 1)
    next_is_no_worse(second, first, other, one, choices, count - 1)
  }
}

// Where two rankings agree so far, one's next candidate is in the rest of the other, or left out.
proof fn next_is_no_worse(
  first: [Candidate],
  second: [Candidate],
  one: Map<WordText, Usage>,
  other: Map<WordText, Usage>,
  choices: Map<WordText, Choice>,
  next: Int,
) {
  require one == other and office_uses(one) == office_uses(other)
  require is_ranking_of(first, one, choices) and is_ranking_of(second, other, choices)
  require 0 <= next < first.size and every at in 0..next { first[at] == second[at] }
  claim first[next] == second[next] or second[next].standing().beats(first[next].standing())

  spec rival = first[next]
  prove other.get(rival.spelling) is some(usage)
    and rival.standing() == standing_of(rival.spelling, usage, office_uses(other), choices)
}
