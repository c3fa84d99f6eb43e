// Why a request wasn't carried out. A refused request changes nothing.
import ./readings { Reading }

pub type Refusal =
  | bad_station
  | bad_position
  | bad_date
  | bad_crew
  | bad_electrode
  | bad_potential
  | bad_engineer
  | bad_reason
  | unknown_station
  | name_taken
  | unknown_reading
  | voided
  | no_change
  | too_many_stations
  | too_many_readings
  | future_date
  | conflict(stored: Reading)  // The crew has filed other values for this station and date.
