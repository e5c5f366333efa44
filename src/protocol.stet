// The messages, each of which is one line of JSON. README.md describes them.
import json { Json }
import ./cursors { PublicId }
import ./habit { Count }
import ./names { Name, Reading, Spelling, WordText }
import ./preference { Choice, Turn }
import ./ranking { Candidate }
import ./receipts { Receipt }

const max_changes_per_push = 1_000

// ## Requests

// A connection's first message.
pub type Greeting = hello(Hello)
pub Greeting is Json { tag = :member("type") }

pub data Hello { token: Text }

pub type Request = push(Push) | pull(Pull) | rank(Rank)
pub Request is Json { tag = :member("type") }

pub data Push { changes: Changes }

pub type Changes = List<Change>
  where it.size <= max_changes_per_push, "must have at most 1000 changes"

pub type Change = use(Use) | forget(Forget) | private(Private) | prefer(Prefer)
pub Change is Json { tag = :member("type") }

// The sender has chosen this spelling `count` times in all.
pub data Use { reading: Reading, spelling: Spelling, count: Count }

// Cancels the first `count` uses by one device, which the sender has to have seen. `receipt` came
// with a tally of `seen` uses, or else of `count`. Neither is needed for the sender's own uses.
pub data Forget {
  reading: Reading,
  spelling: Spelling,
  typist: Name,
  device: Name,
  count: Count,
  receipt: Receipt?,
  seen: Count? = none,
}

// Keeps the sender's typist's habit for this word from their colleagues, for good.
pub data Private { reading: Reading, spelling: Spelling }

// Pins or blocks the word for the sender's typist, or takes either off.
pub data Prefer { reading: Reading, spelling: Spelling, choice: Choice, turn: Turn }

// `after` is the cursor from the last pull, or none to get everything. `mine` asks for only the
// changes of the caller's own typist.
pub data Pull { after: Text?, mine: Bool = false }

pub data Rank { reading: Reading }

// ## Replies

pub type Reply = welcome(Welcome) | saved | changes(Page) | ranking(Ranking) | error(Refusal)
pub Reply is Json { tag = :member("type") }

pub data Welcome { typist: Name, device: Name }

// `withdrawn` are the habits that the device has to drop, if it has them.
pub data Page {
  habits: List<Habit>,
  withdrawn: List<PublicId>,
  preferences: List<Preference>,
  cursor: Text,
  more: Bool,
}

// A typist's whole habit for one word, which replaces any earlier copy.
pub data Habit {
  id: PublicId,
  reading: WordText,
  spelling: WordText,
  typist: Name,
  private: Bool,
  tallies: List<Tally>,
}

pub data Tally { device: Name, uses: Count, forgotten: Count, receipt: Receipt }

// The caller's own typist's winning preference for one word, which replaces any earlier copy.
pub data Preference { reading: WordText, spelling: WordText, choice: Choice, turn: Turn }

pub data Ranking { candidates: List<Candidate> }

pub data Refusal { code: Code, message: Text }

pub type Code =
  | bad_request  // The line is malformed or too long.
  | bad_token    // No device has that token.
  | bad_receipt  // A forget is for uses that the peer never handed out.
  | bad_cursor   // This peer's data doesn't have that cursor, as after a restore from a backup.
  | over_quota   // The typist has too many words.
  | unavailable  // Try again later. A push may have been saved, and is safe to repeat.

pub fn decode<T: Json + Owned>(line: [u8]) -> T fails Refusal {
  json.decode_strict<T>(line) catch e { fail Refusal { code: :bad_request, message: "{e}" } }
}

pub fn Reply.line(self) -> Text { json.encode(self) + "\n" }
