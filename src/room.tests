import ./dictionary { WordPreference }
import ./habit { Edit }
import ./names { Name, WordText }
import ./preference { Preference, Turn }

fn change_to(typist: Name, spelling: WordText, action: Edit) -> Change {
  Change { key: ("あ", typist, spelling), action }
}

fn pin(spelling: WordText, turn: Turn = 1) -> WordPreference {
  WordPreference { reading: "あ", spelling, preference: Preference { choice: :pin, turn } }
}

fn anns_push(take changes: List<Change>, take preferences: List<WordPreference> = []) -> Push {
  Push { sender: "ann", changes, preferences }
}

// Ann has used 亜 and pinned 阿, which took two versions.
fn small_dictionary() -> Dictionary {
  var dictionary = Dictionary()
  dictionary.apply_all("ann", [change_to("ann", "亜", :use("pc", 1))])
  dictionary.prefer_all("ann", [pin("阿")])
  dictionary
}

test "only a new word, a new preference or a device's first use makes the sender's data grow" {
  dictionary = small_dictionary()
  full = Room { need: :uses, free_changes: 0, measured_at: dictionary.latest }
  (change, grows) = each(
    (change_to("ann", "亜", :use("pc", 2)), false),
    (change_to("ann", "亜", :use("laptop", 1)), true),
    (change_to("ann", "亜", :forget("pc", 1)), false),
    (change_to("ann", "亜", :mark_private), false),
    (change_to("ann", "阿", :use("pc", 0)), false),
    (change_to("ann", "阿", :use("pc", 1)), true),
    (change_to("ann", "阿", :forget("pc", 1)), true),
    (change_to("ann", "阿", :mark_private), true),
    (change_to("bob", "阿", :forget("pc", 1)), false),
  )
  expect full.refuses(anns_push([change], [pin("阿", 2)]), dictionary) == grows
  expect full.refuses(anns_push([change], [pin("亜")]), dictionary)
}

test "what was merged since the room was measured counts against a push, unless it has one change" {
  dictionary = small_dictionary()
  mark = change_to("ann", "吾", :mark_private)
  room = Room { need: :no_uses, free_changes: each(0..=4), measured_at: 0 }
  expect room.refuses(anns_push([mark]), dictionary) == (room.free_changes == 0)
  expect room.refuses(anns_push([mark], [pin("吾")]), dictionary) == (room.free_changes < 4)
}
