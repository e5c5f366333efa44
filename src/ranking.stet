// Orders a reading's spellings for one typist.
//
// A spelling's score is the typist's own uses, plus its share of ten more that stand for the whole
// office. So a newcomer gets the office's order, and however large the office is, it can't outvote
// a clear habit. Scores are whole numbers, so that they're the same on every machine. The typist's
// own blocks and pins go before all of that.
part ranking_laws

import ./names { WordText }
import ./preference { Choice }

const points_per_use = 1_000
const office_points = 10 * points_per_use
const max_candidates = 1_000

// The uses of a spelling by the typist's own devices, and by those of their colleagues.
pub data Usage { personal: Size = 0, office: Size = 0 }

pub data Candidate { spelling: WordText, score: Int, personal: Size, office: Size, pinned: Bool }

// `office_total` is the colleagues' uses of all of the reading's spellings that aren't blocked.
fn score(usage: Usage, office_total: Int) -> Int {
  require usage.office <= office_total
  claim result == exact_score(usage, office_total)
  claim usage.personal * 1_000 <= result <= (usage.personal + 10) * 1_000

  share = if office_total == 0 { 0 } else { usage.office * office_points / office_total }
  usage.personal * points_per_use + share
}

// Leaves out the blocked spellings, and adds the pinned ones that have no uses.
fn on_offer(
  take usages: Map<WordText, Usage>,
  choices: Map<WordText, Choice>,
) -> Map<WordText, Usage> {
  claim every spelling: WordText {
    result.get(spelling) == offer_of(old usages, choices, spelling)
  }

  var offered = usages
  for spelling, choice in choices {
    match choice {
      :neither => {}
      :pin => if not offered.has(spelling) { offered[spelling] = Usage {} }
      :block => { offered.swap_remove(spelling) }
    }
  }

  offered
}

// Returns the best candidates first.
pub fn rank(take usages: Map<WordText, Usage>, choices: Map<WordText, Choice>) -> List<Candidate> {
  // Each candidate is a spelling that was passed in, with its own counts, or else is pinned.
  claim every it in result {
    it.pinned == (choices.get(it.spelling) == :pin) and match (old usages).get(it.spelling) {
      some(usage) => it.personal == usage.personal and it.office == usage.office
      none => it.pinned and it.score == 0 and it.personal == 0 and it.office == 0
    }
  }

  claim every it in result { choices.get(it.spelling) != :block }
  claim result.size == min(on_offer(old usages, choices).size, 1_000)

  // Only other pins can crowd out a pinned spelling.
  claim every spelling, choice in choices {
    choice != :pin
      or result.any(it => it.spelling == spelling)
      or (result.size == 1_000 and result.all(it => it.pinned))
  }

  // Pins come first. Apart from that, the office can't put a spelling above one that has over ten
  // more of the typist's own uses.
  claim every later in 0..result.size {
    every earlier in 0..later {
      if result[earlier].pinned == result[later].pinned {
        result[later].personal <= result[earlier].personal + 10
      } else {
        result[earlier].pinned
      }
    }
  }

  // Nor can it crowd such a spelling off the end of the list.
  claim every spelling, usage in old usages {
    choices.get(spelling) == :block
      or result.any(it => it.spelling == spelling)
      or result.all(it => {
        (it.pinned and choices.get(spelling) != :pin) or usage.personal <= it.personal + 10
      })
  }

  claim is_ranking_of(result, on_offer(old usages, choices), choices)

  offered = on_offer(usages, choices)
  office_total = offered.values().sum(usage => usage.office)
  var candidates = offered.map((spelling, usage) => Candidate {
    spelling,
    score: score(usage, office_total),
    personal: usage.personal,
    office: usage.office,
    pinned: choices.get(spelling) == :pin,
  })

  // The spelling settles the last ties, so that the order of `usages` doesn't matter.
  candidates.sort_by(it => (not it.pinned, -it.score, -it.personal, -it.office, it.spelling[..]))
  candidates.truncate(max_candidates)
  candidates
}
