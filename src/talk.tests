import tasks
import time
import ./audit { Correction, Reason, Voiding }
import ./desk
import ./names { Name }
import ./queries
import ./readings { Reading }

// Station A has had one reading corrected `count` times, with the longest of every value.
fn desk_with_audit(count: Int) -> Desk {
  date = time.Date { year: 2027, month: 3, day: 1 }
  name = Name.of("N".repeat(64)) else panic("that's a name")
  reason = Reason.of("x".repeat(200)) else panic("that's a reason")

  var state = desk.new(), reading = Reading { crew: name, electrode: :zinc, potential: -100_000 }
  _ = state.place("A", 0)
  _ = state.file("A", date, reading, date)
  for _ in 0..count {
    correction = Correction { electrode: :zinc, potential: reading.potential + 1 }
    voiding = Voiding {
      date,
      reading,
      correction,
      engineer: name,
      reason,
      voided_at: Moment.epoch(),
    }

    _ = state.void("A", voiding)
    reading.potential = correction.potential
  }

  state
}

// Returns the number of lines in the reply, or none if the report is held back as too long. Fails
// if that takes more memory than a connection would have reserved.
fn reply_lines(state: Desk, query: Query, max_lines: Int) -> Int? {
  tasks.isolated(tasks.Limits { memory: max_lines * memory_per_line(query) }, () => {
    :ready(report) = queries.look_up_if_fits(state, Inquiry { query, max_lines }) else return none
    protocol.format_report(report).count("\n")
  })
}

test "an audit fits in the memory that's reserved for it" {
  count = 8 * each(5..=50)
  expect reply_lines(desk_with_audit(count), :audit("A"), max_lines: count) == count + 1
}

test "a long audit takes no memory until it's reported" {
  state = desk_with_audit(1000)
  expect reply_lines(state, :history("A"), max_lines: 40) == 2
  expect reply_lines(state, :audit("A"), max_lines: 40) is none
}
