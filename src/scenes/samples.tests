// Stations for a scene to start with, as the requests that make them. None needs another.
import ./helpers { ask, with_server }

// A is at 100 m and `deficient 0/2`. Its one reading has been corrected twice.
pub const station_a: List<Str> = [
  "STATION A 100",
  "FILE A 2026-03-02 N CSE 900",
  "CORRECT A 2026-03-02 N CSE 900 CSE -900 KIM Lost minus sign",
  "CORRECT A 2026-03-02 N CSE -900 SSC -790 LEE Field book, p. 12",
]

// B is at 200 m and `deficient 0/2`. Its last survey is a failure, in place of a voided pass.
pub const station_b: List<Str> = [
  "STATION B 200",
  "FILE B 2026-01-05 N CSE -700",
  "FILE B 2026-02-02 N CSE -900",
  "FILE B 2026-03-02 N CSE -9000",
  "VOID B 2026-03-02 N CSE -9000 KIM Typing slip",
  "FILE B 2026-03-02 N CSE -90",
]

// C is at 300 m and `compliant`, since the survey between its two passes was voided.
const station_c: List<Str> = [
  "STATION C 300",
  "FILE C 2026-01-05 N CSE -700",
  "FILE C 2026-02-02 N CSE -900",
  "FILE C 2026-03-02 N ZINC 200",
  "FILE C 2026-04-06 N CSE -900",
  "VOID C 2026-03-02 N ZINC 200 KIM Wrong station",
]

// D is at 400 m and `unsurveyed`, since both of its readings were voided.
pub const station_d: List<Str> = [
  "STATION D 400",
  "FILE D 2026-01-05 N SCE -780",
  "FILE D 2026-01-05 S SCE -779",
  "VOID D 2026-01-05 S SCE -779 KIM Dry electrode",
  "VOID D 2026-01-05 N SCE -780 KIM Broken lead",
]

pub const four_stations: List<Str> = station_a + station_b + station_c + station_d
pub const four_names: List<Str> = ["A", "B", "C", "D"]

// R1 is at 5,100 m and `deficient 0/2`, since its last survey passed with two types of electrode.
pub const station_r1: List<Str> = [
  "STATION R1 5100",
  "FILE R1 2024-01-08 N CSE -849",
  "FILE R1 2024-02-29 N CSE -850",
  "FILE R1 2024-03-25 N CSE -900",
  "FILE R1 2024-03-25 S SSC -850",
]

// Runs a scene on a server that has carried out these requests.
pub fn with_setup(requests: [Str], scenario: fn()) {
  with_server(() => {
    for request in requests { expect ask("setup", request).starts_with("OK") }
    scenario()
  })
}
