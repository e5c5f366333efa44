// What a device or an operator does in a scene.
import json
import server/scenarios { start }
import ./names { Name, Reading, Spelling }
import ./protocol { Forget, Page, Reply }

pub const saved = `{"type":"saved"}`

pub fn token_of(device: Str) -> Text { "the-secret-token-of-{device}" }

pub type Backup = List<(Text, List<u8>)>

pub fn back_up() -> Backup {
  scenarios.send_sigterm()
  backup = copy_data()
  start([])
  backup
}

// A backup that doesn't stop the peer, so that its run goes on past it.
pub fn copy_data() -> Backup {
  scenarios.main_host()
    .edit_disk(disk => disk.files.filter_map((path, bytes) => if path.starts_with("data/") {
      (path, bytes)
    } else {
      none
    }))
}

pub fn restore(backup: Backup) {
  scenarios.kill()
  scenarios.main_host().edit_disk(disk => {
    disk.files.retain((path, _) => not path.starts_with("data/"))
    for (path, bytes) in backup { disk.files[path] = bytes }
  })

  start([])
}

pub fn lose_data() { restore([]) }

pub fn restart_after_crash() {
  scenarios.kill()
  start([])
}

pub fn restart_after_power_loss() {
  scenarios.power_loss()
  start([])
}

pub fn hello(token: Str) -> Text {
  json.object().put("type", "hello").put("token", token).finish()
}

// Connects as the device, sends the lines, and returns the replies that follow the welcome.
pub fn ask(device: Str, lines: Str) -> Text {
  reply = scenarios.write_bytes_until(
    device,
    "{hello(token_of(device))}\n{lines}\n",
    10s,
    so_far => so_far.bytes().count(byte => byte == '\n') > lines.lines().size,
  )
  scenarios.close(device)
  (_, rest) = reply.bytes().utf8_lossy().cut('\n')
  (rest else "").trim_end()
}

pub fn push_line(changes: [Text]) -> Text {
  `{"type":"push","changes":[` + changes.join(",") + "]}"
}

pub fn push(device: Str, changes: [Text]) -> Text { ask(device, push_line(changes)) }

// A pull for the whole office leaves `mine` out, as older keyboards do.
pub fn pull_line(after: Text?, mine: Bool = false) -> Text {
  json.encode(protocol.Request.pull(protocol.Pull { after, mine })).replace(`,"mine":false`, "")
}

pub fn page_in(reply: Str) -> Page {
  :changes(page) = json.decode<Reply>(reply) else panic("that isn't a page")
  page
}

pub fn pull(device: Str, after: Text? = none) -> Page { page_in(ask(device, pull_line(after))) }

pub fn pull_own(device: Str, after: Text? = none) -> Page {
  page_in(ask(device, pull_line(after, mine: true)))
}

pub fn code_of(reply: Str) -> Text { json.parse(reply).at("code").text() }

// Cancels all of a pulled tally's uses.
pub fn forget_tally(habit: protocol.Habit, tally: protocol.Tally) -> Forget {
  Forget {
    reading: Reading(habit.reading),
    spelling: Spelling(habit.spelling),
    typist: habit.typist,
    device: tally.device,
    count: tally.uses,
    receipt: tally.receipt,
  }
}

// Cancels the page's one tally for a spelling. If several typists have one, `typist` says whose.
pub fn forget_word(page: Page, spelling: Str, typist: Name? = none) -> Forget {
  forgets = page.habits
    .filter(it => it.spelling == spelling and (typist is none or typist == it.typist))
    .flat_map(habit => habit.tallies.map(tally => forget_tally(habit, tally)))
  expect forgets.size == 1
  forgets[0]
}

// A forget is a record until it's pushed, so that a test can alter it.
pub fn encoded(forget: Forget) -> Text { json.encode(protocol.Change.forget(forget)) }
