// Receipts, which show that a device has really seen the uses that it asks to forget.
//
// Each count that the peer hands out is signed. Comparing a forget with the stored count instead
// would make the outcome depend on what had arrived first, and would let a device probe for words
// that it has never been shown.
import keys
import settings
import ./dictionary { HabitKey }
import ./habit { Count }
import ./names { Name }

const min_key_size = 16

pub type Receipt = List<u8>

pub type Signer { key: keys.Key }

// The key couldn't be used just now.
pub data Unavailable {}

pub fn Signer.from_env() -> Signer {
  key = Keys.get_signing_key("RECEIPT_KEY") else fail settings.invalid("RECEIPT_KEY", "isn't set")
  if not keys.has_min_size(key, min_key_size) {
    fail settings.invalid("RECEIPT_KEY", "must have at least 16 bytes")
  }

  Signer { key }
}

pub fn Signer.issue(self, habit: HabitKey, device: Name, uses: Count) -> Receipt {
  :ok(receipt) = Keys.sign(@key, statement(habit, device, uses)) else fail Unavailable {}
  receipt
}

pub fn Signer.has_issued(self, receipt: [u8], habit: HabitKey, device: Name, uses: Count) -> Bool {
  verified = keys.verify(@key, statement(habit, device, uses), receipt) catch _ {
    fail Unavailable {}
  }

  verified is not none
}

// Devices keep their receipts, so this wording can't change.
fn statement(habit: HabitKey, device: Name, uses: Count) -> keys.Message {
  (reading, typist, spelling) = habit
  "seen {reading} {spelling} {typist} {device} {uses}"
}
