// Why a request wasn't carried out. A refused request changes nothing.

pub type Refusal = bad_station | bad_position | too_many_stations
