// What a device or an operator does in a scene, which is a test that runs the real main.
import json
import server/scenarios { start }
import ./names { Name, Reading, Spelling }
import ./protocol { Forget, Page, Reply }
import ./ranking { Candidate }

// ## The operator

pub type Backup = List<(Text, List<u8>)>

pub fn back_up() -> Backup {
  scenarios.send_sigterm()
  backup = copy_data()
  start([])
  backup
}

// A backup that doesn't stop the peer, so that its run goes on past it.
pub fn copy_data() -> Backup {
  scenarios.main_host()
    .edit_disk(disk => disk.files.filter_map((path, bytes) => if path.starts_with("data/") {
      (path, bytes)
    } else {
      none
    }))
}

pub fn restore(backup: Backup) {
  scenarios.kill()
  scenarios.main_host().edit_disk(disk => {
    disk.files.retain((path, _) => not path.starts_with("data/"))
    for (path, bytes) in backup { disk.files[path] = bytes }
  })

  start([])
}

pub fn lose_data() { restore([]) }

pub fn restart_after_crash() {
  scenarios.kill()
  start([])
}

pub fn restart_after_power_loss() {
  scenarios.power_loss()
  start([])
}

// ## Connecting

pub fn token_of(device: Str) -> Text { "the-secret-token-of-{device}" }

pub fn hello(token: Str) -> Text {
  json.object().put("type", "hello").put("token", token).finish()
}

// Connects as the device, sends the lines, and returns the replies that follow the welcome.
pub fn ask(device: Str, lines: Str) -> Text {
  reply = scenarios.write_bytes_until(
    device,
    "{hello(token_of(device))}\n{lines}\n",
    10s,
    so_far => so_far.bytes().count(byte => byte == '\n') > lines.lines().size,
  )
  scenarios.close(device)
  (_, rest) = reply.bytes().utf8_lossy().cut('\n')
  (rest else "").trim_end()
}

pub fn code_of(reply: Str) -> Text { json.parse(reply).at("code").text() }

// ## Pushing

pub const saved = `{"type":"saved"}`

pub fn change(kind: Str, reading: Str, spelling: Str) -> json.Writer {
  json.object().put("type", kind).put("reading", reading).put("spelling", spelling)
}

pub fn use(spelling: Str, count: Int, reading: Str = "かんじ") -> Text {
  change("use", reading, spelling).put("count", count).finish()
}

pub fn mark_private(spelling: Str, reading: Str = "かんじ") -> Text {
  change("private", reading, spelling).finish()
}

pub fn prefer(spelling: Str, choice: Str, turn: Int, reading: Str = "かんじ") -> Text {
  change("prefer", reading, spelling).put("choice", choice).put("turn", turn).finish()
}

// This many texts, in sorted order. For 300, they're s000 to s299.
pub fn numbered(count: Size) -> List<Text> {
  digits = "{count - 1}".size
  List.filled_by(count, number => "s{number.zero_pad(digits)}")
}

// A count of 1 for each of that many numbered spellings.
pub fn first_uses(count: Size, reading: Str = "かんじ") -> List<Text> {
  numbered(count).map(spelling => use(spelling, 1, reading))
}

// Cancels all of a pulled tally's uses.
pub fn forget_tally(habit: protocol.Habit, tally: protocol.Tally) -> Forget {
  Forget {
    reading: Reading(habit.reading),
    spelling: Spelling(habit.spelling),
    typist: habit.typist,
    device: tally.device,
    count: tally.uses,
    receipt: tally.receipt,
  }
}

// Cancels the page's one tally for a spelling. If several typists have one, `typist` says whose.
pub fn forget_word(page: Page, spelling: Str, typist: Name? = none) -> Forget {
  forgets = page.habits
    .filter(it => it.spelling == spelling and (typist is none or typist == it.typist))
    .flat_map(habit => habit.tallies.map(tally => forget_tally(habit, tally)))
  expect forgets.size == 1
  forgets[0]
}

// A forget is a record until it's pushed, so that a test can alter it.
pub fn encoded(forget: Forget) -> Text { json.encode(protocol.Change.forget(forget)) }

pub fn push_line(changes: [Text]) -> Text {
  `{"type":"push","changes":[` + changes.join(",") + "]}"
}

pub fn push(device: Str, changes: [Text]) -> Text { ask(device, push_line(changes)) }

// ## Pulling

// A pull for the whole office leaves `mine` out, as older keyboards do.
pub fn pull_line(after: Text?, mine: Bool = false) -> Text {
  json.encode(protocol.Request.pull(protocol.Pull { after, mine })).replace(`,"mine":false`, "")
}

pub fn page_in(reply: Str) -> Page {
  :changes(page) = json.decode<Reply>(reply) else panic("that isn't a page")
  page
}

pub fn pull(device: Str, after: Text? = none) -> Page { page_in(ask(device, pull_line(after))) }

pub fn pull_own(device: Str, after: Text? = none) -> Page {
  page_in(ask(device, pull_line(after, mine: true)))
}

pub fn is_empty(page: Page) -> Bool {
  page.habits.is_empty() and page.withdrawn.is_empty() and page.preferences.is_empty()
}

// Lists each tally as SPELLING TYPIST/DEVICE=USES, followed by -FORGOTTEN if any are.
pub fn tallies_in(page: Page) -> Text {
  var listed = List<Text>()
  for habit in page.habits {
    for tally in habit.tallies {
      forgotten = if tally.forgotten == 0 { "" } else { "-{tally.forgotten}" }
      listed.push("{habit.spelling} {habit.typist}/{tally.device}={tally.uses}{forgotten}")
    }
  }

  listed.join(", ")
}

// Lists each preference as SPELLING CHOICE@TURN.
pub fn preferences_in(page: Page) -> Text {
  page.preferences.map(it => "{it.spelling} {it.choice.name}@{it.turn}").join(", ")
}

// ## Ranking

pub fn candidates(device: Str, reading: Str) -> List<Candidate> {
  line = json.object().put("type", "rank").put("reading", reading).finish()
  :ranking(ranking) = json.decode<Reply>(ask(device, line)) else panic("that isn't a ranking")
  ranking.candidates
}

// Returns the candidates in order, each as SPELLING SCORE (PERSONAL, OFFICE), and any pin.
pub fn ranked(device: Str, reading: Str = "かんじ") -> Text {
  candidates(device, reading)
    .map(it => {
      pin = if it.pinned { " pinned" } else { "" }
      "{it.spelling} {it.score} ({it.personal}, {it.office}){pin}"
    })
    .join(", ")
}

// ## An office to start from

// Gives three typists some uses of かんじ. Returns the cursor of a device that has caught up.
pub fn fill_office() -> Text {
  expect push("bob/pc", [use("監事", 200), use("感じ", 5)]) == saved
  expect push("cho/pc", [use("幹事", 20)]) == saved
  expect push("ann/pc", [use("幹事", 6), use("監事", 1)]) == saved
  pull("ann/pc").cursor
}
