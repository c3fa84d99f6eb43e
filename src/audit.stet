// The record of a voided reading: who voided it, when and why.
import bytes { Bytes }
import time
import ./names { Name }
import ./readings { Electrode, Millivolts, Reading }

const max_reason_size = 200

pub type Reason = Text where is_reason(it)

fn is_reason(text: Str) -> Bool {
  1 <= text.size <= max_reason_size and text.bytes.all(c => c is ' '..='~')
}

// The values that take a voided reading's place, for the same date and crew.
pub data Correction { electrode: Electrode, potential: Millivolts }

// What an engineer asks for. Once it's done, it's kept as a line of the station's audit.
pub data Voiding {
  date: time.Date,
  reading: Reading,
  correction: Correction?,
  engineer: Name,
  reason: Reason,
  voided_at: Moment,
}

pub Voiding is Bytes

pub fn Voiding.is_about(self, date: time.Date, reading: Reading) -> Bool {
  @date == date and @reading == reading
}

pub fn Voiding.new_reading(self) -> Reading? {
  Correction { electrode, potential } = try @correction
  Reading { crew: @reading.crew, electrode, potential }
}

pub fn has_voided(lines: [Box<Voiding>], date: time.Date, reading: Reading) -> Bool {
  lines.any(line => line.is_about(date, reading))
}

// A retry may come from another engineer, or give another reason.
pub fn is_retry(lines: [Box<Voiding>], asked: Voiding) -> Bool {
  lines.any(
    line => line.is_about(asked.date, asked.reading) and line.correction == asked.correction
  )
}
