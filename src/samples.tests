// The models, places and requests that the tests share.
import json
import ./corrections { Corrections }
import ./earth { Position }
import ./model { Model }
import ./protocol { Alert, Broadcast, Name }
import ./rays { Seconds, Wave }
import ./timing { Quake }

pub const example_model_json: [u8] = embed "../models/example.json"

pub fn example_model() -> Model { json.decode_strict<Model>(example_model_json) }

pub const example_source = `{"lat":16.35,"lon":-98.22,"depth_km":20}`

pub fn example_quake(model: Model) -> Quake {
  Quake { model, epicenter: Position { lat: 16.35, lon: -98.22 }, depth_km: 20.0 }
}

// When each wave arrives from that source, in the example model.
pub table Site | label: Str | lat: F64 | lon: F64 | p: Seconds? | s: Seconds? {
  cdmx         | "CDMX"     | 19.43    | -99.13   | 50.710      | 87.702
  near         | "Near"     | 16.4     | -98.2    | 3.598       | 6.300
  a            | "A"        | 16.34    | -98.05   | 4.653       | 8.145
  b            | "B"        | 16.69    | -98.41   | 8.064       | 14.098
  c            | "C"        | 16.6     | -99.0    | 14.818      | 25.833
  outside      | "X"        | 32.51    | -117.04  | none        | none
  too_far      | "Y"        | 21.0     | -105.0   | none        | none
}

// Returns none for a site that's out of range.
pub fn Site.time(self, wave: Wave) -> Seconds? {
  if wave is :p { @p } else { @s }
}

pub type SiteInRange = Site where it.p is not none

// The wave's time in the table, plus the correction for that wave.
pub fn Site.plain_sum(self, wave: Wave, corrections: Corrections) -> Seconds {
  time = @time(wave) else panic("the site is in range")
  time + if wave is :p { corrections.p } else { corrections.s }
}

// Writes a station or a sensor. The corrections and the delay are JSON, so they can be misspelled.
pub fn Site.json(
  self,
  p: Str? = none,
  s: Str? = none,
  delay: Str? = none,
  name: Str? = none,
) -> Text {
  object([
    ("name", json.quote(name else @label)),
    ("lat", "{@lat}"),
    ("lon", "{@lon}"),
    ("p_correction_s", p),
    ("s_correction_s", s),
    ("delay_s", delay),
  ])
}

// Writes that many stations or sensors at this site, whose names count up from "0".
pub fn Site.numbered(self, count: Int) -> List<Text> {
  List.filled_by(count, i => @json(name: "{i}"))
}

pub const cdmx = Site.cdmx.json()
pub const near = Site.near.json()
pub const a = Site.a.json()
pub const b = Site.b.json()
pub const c = Site.c.json()
pub const outside = Site.outside.json()
pub const too_far = Site.too_far.json()

// No name takes more room in JSON.
pub const widest_name = "\u{1}".repeat(64)

// A crust 30 km thick, over a faster mantle. The numbers are round, so that times can be worked out
// by hand.
pub const round_model_json = `
  {
    "region": {"south": 14, "north": 22, "west": -106, "east": -92},
    "max_depth_km": 100,
    "max_distance_km": 600,
    "layers": [{"top_km": 0, "p_km_s": 6, "s_km_s": 3}, {"top_km": 30, "p_km_s": 10, "s_km_s": 5}]
  }
  `

pub fn round_model() -> Model { json.decode_strict<Model>(round_model_json) }

pub const round_source = `{"lat":16,"lon":-99,"depth_km":12}`
pub const round_station = `{"name":"A","lat":17,"lon":-99}`

// Writes a request as tersely as a client could, so that its reply has no room to spare.
pub fn request(
  stations: Str,
  id: Str? = none,
  source: Str = example_source,
  alert: Str? = none,
) -> Text {
  id_json = id.map(text => json.quote(text))
  object([("id", id_json), ("source", source), ("stations", "[{stations}]"), ("alert", alert)])
}

// Writes a request with an alert. With no arguments, it's the drill in README.md.
pub fn drill(
  sensors: Str = "{c},{a},{b}",
  options: Str = `"needed":2,"delay_s":3`,
  stations: Str = "{cdmx},{near}",
  id: Str? = none,
  source: Str = example_source,
) -> Text {
  request(stations, id, source, alert: "\{\"sensors\":[{sensors}],{options}}")
}

// Each field has its name and its JSON, or none to leave it out.
fn object(fields: [(Str, Text?)]) -> Text {
  members = fields.filter_map(((name, value)) => value.map(text => "\"{name}\":{text}"))
  "\{{members.join(",")}}"
}

pub fn goes_out(
  at: Seconds,
  sensor: Name?,
  skipped: Size = 0,
  first_outside: Size? = none,
  raised: Size = 0,
) -> Alert {
  :ok(Broadcast { at, sensor, skipped, first_outside, raised })
}
