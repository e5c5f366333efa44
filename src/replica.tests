// What a simulated device keeps of the dictionary's pages.
import ./dictionary { HabitId, Page, Update }
import ./names { WordText }
import ./preference { Preference }

pub data Replica {
  habits: Map<HabitId, Update> = Map(),
  preferences: Map<(WordText, WordText), Preference> = Map(),
}

pub fn Replica.take_in(edit self, page: Page) {
  for update in page.updates { @habits[update.id] = update }
  for id in page.withdrawn { @habits.swap_remove(id) }
  for it in page.preferences { @preferences[(it.reading, it.spelling)] = it.preference }
}
