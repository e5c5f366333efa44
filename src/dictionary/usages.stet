// What a typist's ranking is made from: the counts that they may see, and their pins and blocks.
part of dictionary

// Adds up the uses of each of a reading's spellings, for one typist.
pub fn Dictionary.usages(self, viewer: Name, reading: WordText) -> Map<WordText, Usage> {
  // **Privacy.** A spelling is only offered if the viewer has a habit for it, or someone shares
  // one.
  claim every spelling, _ in result {
    any typist: Name {
      @habits.row((reading, typist, spelling)) is some(entry)
        and (typist == viewer or (entry.habit.is_vouched and not entry.habit.is_private))
    }
  }

  // The counts are exact, and every spelling that has any is there.
  claim @adds_up_to(result, @keys(), viewer, reading)

  var usages = Map<WordText, Usage>()
  spec var walked: [HabitKey] = []
  audiences: List<Text> = [everyone, viewer]
  for done, audience in audiences {
    invariant sums.has_no_repeats(walked)
    invariant every key: HabitKey { walked.has(key) == @is_for(audiences[..done], reading, key) }

    // The counts so far are those of the habits that have been walked.
    invariant @adds_up_to(usages, walked, viewer, reading)

    for row in @habits.all_with_key(it => it.audience, (audience, reading)) {
      // No habit is counted twice.
      invariant sums.has_no_repeats(walked)
      invariant every key: HabitKey {
        walked.has(key)
          == (@is_for(audiences[..done + 1], reading, key) and not _rest.rows_left().has(key))
      }

      invariant @adds_up_to(usages, walked, viewer, reading)

      // **Privacy.** Even skipping a hidden habit would take time, and so give its reading away.
      prove @visible_entry(viewer, row.key()) is not none by {
        prove @is_for(audiences[..done + 1], reading, row.key())

        // Both audiences include the viewer. Saying so steadies the proof.
        prove audiences[..done + 1].all(it => it == everyone or it == viewer)
      }

      spec walked = walked + [row.key()]
      (_, typist, spelling) = row.key()
      weight = row.value().habit.weight()
      if weight == 0 { continue }

      edit usage = usages.get_or_insert(spelling, Usage {})
      if typist == viewer { usage.personal += weight } else { usage.office += weight }
    }
  }

  proof @other_habits_add_nothing(usages, walked, viewer, reading)
  usages
}

// The viewer's own choice for each of a reading's spellings that they have a preference for.
pub fn Dictionary.choices(self, viewer: Name, reading: WordText) -> Map<WordText, Choice> {
  claim every spelling: WordText {
    result.get(spelling) == @preference_at((viewer, reading, spelling))?.choice
  }

  var choices = Map<WordText, Choice>()
  for row in @preferences.all().under((viewer, reading)) {
    invariant every spelling: WordText {
      choices.get(spelling)
        == if _rest.rows_left().has((viewer, reading, spelling)) {
          none
        } else {
          @preference_at((viewer, reading, spelling))?.choice
        }
    }

    // **Privacy.** Even skipping a colleague's preference would take time.
    prove row.key().0 == viewer

    (_, _, spelling) = row.key()
    choices[spelling] = row.value().preference.choice
  }

  choices
}
