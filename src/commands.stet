// The commands that change the desk. Each is logged before it's answered, and run again after a
// restart, so its result may depend only on the desk and on what the command holds.
import bytes { Bytes }
import time
import server/state_machine
import ./desk { Desk, Placement, Position, Receipt }
import ./names { Name }
import ./queries { Query, Report }
import ./readings { Reading }
import ./refusal { Refusal }

pub shared port Engine = state_machine.Machine<Desk, Command, Query, Answer, Refusal, Report>

pub type Command =
  | place(name: Name, position: Position)
  | file(name: Name, date: time.Date, reading: Reading, today: time.Date)

pub Command is Bytes

pub type Answer = placed(Placement) | filed(Receipt)

pub fn execute(edit state: Desk, command: Command) -> Answer {
  match command {
    :place(name, position) => :placed(state.place(name, position))
    :file(name, date, reading, today) => :filed(state.file(name, date, reading, today))
  }
}
