// The record of a voided reading: who voided it, when and why.
import bytes { Bytes }
import time
import ./names { Name }
import ./readings { Reading }

const max_reason_size = 200

pub type Reason = Text where is_reason(it)

fn is_reason(text: Str) -> Bool {
  1 <= text.size <= max_reason_size and text.bytes.all(c => c is ' '..='~')
}

// What an engineer asks for. Once it's done, it's kept as a line of the station's audit.
pub data Voiding {
  date: time.Date,
  reading: Reading,
  engineer: Name,
  reason: Reason,
  voided_at: Moment,
}

pub Voiding is Bytes

pub fn Voiding.is_about(self, date: time.Date, reading: Reading) -> Bool {
  @date == date and @reading == reading
}

pub fn has_voided(lines: [Voiding], date: time.Date, reading: Reading) -> Bool {
  lines.any(line => line.is_about(date, reading))
}
