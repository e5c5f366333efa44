// The messages, each of which is one line of JSON. README.md describes them.
import json { Json }
import ./habit { Count }
import ./names { Name, WordText }
import ./ranking { Candidate }

const max_changes_per_push = 1_000

// ## Requests

// A connection's first message.
pub type Greeting = hello(Hello)
pub Greeting is Json { tag = :member("type") }

pub data Hello { token: Text }

pub type Request = push(Push) | rank(Rank)
pub Request is Json { tag = :member("type") }

pub data Push { changes: Changes }

pub type Changes = List<Change>
  where it.size <= max_changes_per_push, "must have at most 1000 changes"

pub type Change = use(Use)
pub Change is Json { tag = :member("type") }

// The sender has chosen this spelling `count` times in all.
pub data Use { reading: WordText, spelling: WordText, count: Count }

pub data Rank { reading: WordText }

// ## Replies

pub type Reply = welcome(Welcome) | saved | ranking(Ranking) | error(Refusal)
pub Reply is Json { tag = :member("type") }

pub data Welcome { typist: Name, device: Name }

pub data Ranking { candidates: List<Candidate> }

pub data Refusal { code: Code, message: Text }

pub type Code =
  | bad_request  // The line is malformed or too long.
  | bad_token    // No device has that token.
  | unavailable  // Try again later. A push may have been saved, and is safe to repeat.

pub fn decode<T: Json + Owned>(line: [u8]) -> T fails Refusal {
  json.decode_strict<T>(line) catch e { fail Refusal { code: :bad_request, message: "{e}" } }
}

pub fn Reply.line(self) -> Text { json.encode(self) + "\n" }
