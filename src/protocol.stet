// Reads request lines and writes replies. README.md describes the protocol.
import ./commands { Answer, Command }
import ./desk { Position }
import ./names { Name }
import ./refusal { Refusal }

// Returns none for a line that isn't a request, and fails if just one of its values is wrong.
pub fn parse(line: [u8]) -> Command? {
  match line.utf8_lossy().upper_ascii().words().list() {
    ["STATION", name, position] => :place(parse_station(name), parse_position(position))
    else => none
  }
}

fn parse_station(word: Str) -> Name { names.parse(word) else fail Refusal.bad_station }

fn parse_position(word: Str) -> Position {
  meters = word.to_int() else fail Refusal.bad_position
  Position.of(meters) else fail Refusal.bad_position
}

pub fn format_answer(answer: Answer) -> Text {
  match answer {
    :placed(placement) => "OK {placement.name}\n"
  }
}

pub fn format_refusal(reason: Refusal) -> Text {
  description = match reason {
    :bad_station => "bad_station"
    :bad_position => "bad_position"
    :too_many_stations => "too_many_stations"
    :too_many_readings => "too_many_readings"
    :future_date => "future_date"
    :conflict(stored) => "conflict {stored.electrode.name.upper_ascii()} {stored.potential}"
  }

  "ERR {description}\n"
}
