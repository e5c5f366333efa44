// A device pulls small pages while the dictionary changes, and then the peer is restored from a
// backup of each moment in turn.
import ./cursors { Runs }
import ./dictionary { Change, Dictionary, Progress, Scope, WordPreference }
import ./habit
import ./model { Word }
import ./preference { Preference, Turn }
import ./replica { Replica }

// The device is Bob's. Ann uses and marks words, and he pins them.
type Step = use(Word) | mark_private(Word) | pin(Word) | restart | pull_page(Scope)

type Steps = List<Step> where it.size <= 24

data Peer { dictionary: Dictionary = Dictionary(), runs: Runs = Runs() }

data Computer { replica: Replica = Replica {}, cursor: Text? = none }

type Pulled = more | caught_up | bad_cursor

fn Peer.restart(edit self) { @runs.record(cursors.new_secret(), @dictionary.latest) }

fn Peer.push(edit self, word: Word, action: habit.Edit) {
  @dictionary.apply_all("ann", [Change { key: (word.reading, "ann", word.spelling), action }])
}

fn Peer.pin(edit self, word: Word, turn: Turn) {
  preference = Preference { choice: :pin, turn }
  @dictionary.prefer_all("bob", [
    WordPreference { reading: word.reading, spelling: word.spelling, preference },
  ])
}

fn Computer.pull_page(edit self, peer: Peer, scope: Scope) -> Pulled {
  latest = peer.dictionary.latest
  progress = match @cursor {
    none => Progress {}
    some(cursor) => peer.runs.progress_at(cursor, latest) else return :bad_cursor
  }

  page = peer.dictionary.changes("bob", progress.start(scope), 1, scope)
  @replica.take_in(page)
  @cursor = peer.runs.cursor_at(progress.advanced(scope, page.through), latest)
  if page.more { :more } else { :caught_up }
}

// Returns what the device has once it has caught up, or none if its cursor is refused.
fn Computer.catch_up(take self, peer: Peer, scope: Scope) -> Replica? {
  var computer = self
  loop {
    match computer.pull_page(peer, scope) {
      :more => {}
      :caught_up => return computer.replica
      :bad_cursor => return none
    }
  }
}

test "after any restore, a device is told to start again, or ends up as a new one would" (
  steps: Steps,
) {
  var peer = Peer {}, computer = Computer {}
  peer.restart()
  var backups: List<Peer> = [copy peer], last_pull = 0
  for at, step in steps {
    match step {
      :use(word) => peer.push(word, :use("pc", habit.Count(at + 1)))
      :mark_private(word) => peer.push(word, :mark_private)
      :pin(word) => peer.pin(word, Turn(at + 1))
      :restart => peer.restart()
      :pull_page(scope) => {
        expect computer.pull_page(peer, scope) is not :bad_cursor
        last_pull = backups.size
      }
    }

    backups.push(copy peer)
  }

  for at, edit restored in backups {
    restored.restart()
    fresh = Computer {}.catch_up(restored, :office)
    own = computer.catch_up(restored, :own)
    match computer.catch_up(restored, :office) {
      some(replica) => expect fresh == replica and own?.preferences == replica.preferences
      // A backup that's newer than the cursor has lost nothing of it.
      none => expect at < last_pull and own is none
    }
  }
}
