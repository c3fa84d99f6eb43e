// One test station: where it is, its standing readings, its audit and its status.
import time
import ./audit { Voiding, has_voided, is_retry }
import ./history { History }
import ./history_parts
import ./readings { Reading }
import ./refusal { Refusal }
import ./room
import ./surveys { Status, status_of }

pub const max_readings = 20_000  // That's one a day for over 50 years.

// A distance along the route, in meters from its start.
pub type Position = Int where 0 <= it <= 100_000_000

pub type Station {
  pub readonly position: Position,
  pub readonly history: History,
  pub readonly audit: List<Box<Voiding>> = [],  // in the order that they were voided
  pub readonly status: Status,
}
  // A station's mark is always the one that its standing readings give.
  claim @status == status_of(@history.surveys)
  // No reading both stands and is in the audit.
  claim every line in @audit { not @history.holds(line.date, line.reading) }

pub spec fn Station.is_voided(self, date: time.Date, reading: Reading) -> Bool {
  any line in @audit { line.date == date and line.reading == reading }
}

pub fn Station.new(position: Position, take past: History) -> Station {
  status = status_of(past.surveys)
  Station { position, history: past, status }
}

pub fn Station.move_to(edit self, position: Position) { @position = position }

// The voided readings count toward the limit too.
fn Station.is_full(self) -> Bool { @history.reading_count() >= max_readings - @audit.size }

pub type Filing = stored | duplicate

// A reading that hasn't been voided is confirmed if it's here already, or is its crew's only one
// for a date that has begun and there's room for it.
pub spec fn Station.accepts(self, date: time.Date, reading: Reading, today: time.Date) -> Bool {
  not @is_voided(date, reading)
    and (@history.holds(date, reading)
      or (not @history.has_filed(date, reading.crew)
        and date <= today
        and @history.reading_count() + @audit.size < max_readings))
}

// A voided reading is refused as that, whatever else is true of it.
pub spec fn Station.is_true_refusal(
  self,
  reason: Refusal,
  date: time.Date,
  reading: Reading,
  today: time.Date,
) -> Bool {
  if @is_voided(date, reading) { return reason is :voided }
  match reason {
    :conflict(stored) =>
      @history.holds(date, stored) and stored.crew == reading.crew and stored != reading
    :future_date => date > today
    :too_many_readings => @history.reading_count() + @audit.size >= max_readings
    else => false
  }
}

// Stores a reading, unless it's here already. `today` is the latest date that a survey can have,
// since passes that were dated later would hide every real failure before them.
pub fn Station.file(edit self, date: time.Date, reading: Reading, today: time.Date) -> Filing {
  claim succeeds == (old self).accepts(date, reading, today)

  // A refusal gives the true reason, and a conflict shows what that crew filed before.
  claim if fails Refusal(reason) { (old self).is_true_refusal(reason, date, reading, today) }

  // **Filing again.** The same reading is confirmed, other values are refused, and neither is
  // stored. Otherwise it gains this reading and no other, and loses none.
  claim if succeeds {
    (result is :duplicate) == (old self).history.holds(date, reading)
  }

  claim if fails or result is :duplicate {
    identical(self, old self)
  } else {
    @position == old @position and @audit == old @audit and every day: time.Date {
      every other: Reading {
        @history.holds(day, other)
          == ((old self).history.holds(day, other) or (day == date and other == reading))
      }
    }
  }

  if has_voided(@audit, date, reading) { fail Refusal.voided }
  if @history.find(date, reading.crew) is some(stored) {
    if stored != reading { fail Refusal.conflict(stored) }
    return :duplicate
  }

  if date > today { fail Refusal.future_date }
  if @is_full() { fail Refusal.too_many_readings }

  // A late reading can land anywhere in the history, so all of it is judged again.
  @history.insert(date, reading)
  @status = status_of(@history.surveys)
  :stored
}

pub type Amendment = voided | corrected(Reading) | duplicate

pub spec fn is_correction_to(voiding: Voiding, date: time.Date, reading: Reading) -> Bool {
  voiding.correction is some(new)
    and date == voiding.date
    and reading.crew == voiding.reading.crew
    and reading.electrode == new.electrode
    and reading.potential == new.potential
}

// The first refusal that applies to a voiding, in README.md's order.
pub spec fn Station.refusal_for(self, asked: Voiding) -> Refusal? {
  if not @history.holds(asked.date, asked.reading) {
    if not @is_voided(asked.date, asked.reading) { return :unknown_reading }
    was_done = any line in @audit {
      line.date == asked.date
        and line.reading == asked.reading
        and line.correction == asked.correction
    }

    return if was_done { none } else { :voided }
  }

  if asked.correction is none { return none }
  if any line in @audit { is_correction_to(asked, line.date, line.reading) } { return :voided }
  if is_correction_to(asked, asked.date, asked.reading) { return :no_change }
  if @history.reading_count() + @audit.size >= 20_000 { :too_many_readings } else { none }
}

// What an engineer is told of a voiding that this station doesn't refuse.
pub spec fn Station.answers_with(self, asked: Voiding, amendment: Amendment) -> Bool {
  match amendment {
    :duplicate => @is_voided(asked.date, asked.reading)
    :voided => @history.holds(asked.date, asked.reading) and asked.correction is none
    :corrected(new) =>
      @history.holds(asked.date, asked.reading) and is_correction_to(asked, asked.date, new)
  }
}

// Moves a reading from the history to the audit. Nothing is rolled back, so every refusal has to
// come before the first change.
pub fn Station.void(edit self, voiding: Voiding) -> Amendment {
  claim match (old self).refusal_for(voiding) {
    some(due) => fails Refusal(reason) and reason == due
    none => succeeds and (old self).answers_with(voiding, result)
  }

  claim if fails or result is :duplicate {
    identical(self, old self)
  } else {
    @position == old @position
      and @audit == old @audit + [Box.of(voiding)]
      and every day: time.Date {
        every other: Reading {
          @history.holds(day, other)
            == (((old self).history.holds(day, other)
                and not (day == voiding.date and other == voiding.reading))
              or is_correction_to(voiding, day, other))
        }
      }
  }

  Voiding { date, reading, .. } = voiding
  if is_retry(@audit, voiding) { return :duplicate }
  if has_voided(@audit, date, reading) { fail Refusal.voided }
  if not @history.has(date, reading) { fail Refusal.unknown_reading }

  replacement = voiding.new_reading()
  if replacement is some(corrected) {
    if has_voided(@audit, date, corrected) { fail Refusal.voided }
    if corrected == reading { fail Refusal.no_change }
    if @is_full() { fail Refusal.too_many_readings }
  }

  // The crew has no other reading for that date, so its correction has a place.
  proof history.has_one_per_crew(@history, date, reading)
  @history.remove(date, reading)
  proof history.has_not_filed(@history, date, reading.crew)
  room.reserve_one(edit @audit)
  @audit.push(Box.of(voiding))
  if replacement is some(corrected) { @history.insert(date, corrected) }
  @status = status_of(@history.surveys)
  if replacement is some(corrected) { :corrected(corrected) } else { :voided }
}

// Adds a later part of the history, from a snapshot.
pub fn Station.restore_history(edit self, part: History) {
  if not @audit.is_empty() { panic("a station's readings came after its audit") }
  history_parts.join(edit @history, part)
  @status = status_of(@history.surveys)
}

// Adds the next line of the audit, from a snapshot.
pub fn Station.restore_audit_line(edit self, voiding: Voiding) {
  if @history.has(voiding.date, voiding.reading) { panic("a voided reading still stands") }
  room.reserve_one(edit @audit)
  @audit.push(Box.of(voiding))
}
