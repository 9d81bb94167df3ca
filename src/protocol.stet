// What requests and replies hold. Each is one JSON object, in one datagram.
import format
import json { Json }
import ./corrections { Corrections, max_correction_s }
import ./earth { Position }
import ./model { OutOfRange }
import ./rays { Seconds, Wave }

pub type Name = Text where 1 <= it.size <= 64
pub type Kilometers = Decimal(3)

pub data Source { lat: F64, lon: F64, depth_km: F64 }

pub fn Source.epicenter(self) -> Position { Position { lat: @lat, lon: @lon } }

type SecondsWithin<below, above> = Seconds where -1000 * below <= it.units <= 1000 * above

// A number of seconds in a request, from `-below` to `above`, that's read with no rounding.
pub data ExactSeconds<below, above> { seconds: SecondsWithin<below, above> = 0 }

pub ExactSeconds<below, above> is StandIn {
  rejection = "must be {-below} to {above} seconds, with no fraction of a millisecond"

  fn stand_in(self) -> json.RawJson { json.encode_raw(@seconds) }

  // A plain Decimal would be read from a string too, and a float would round away a tiny fraction.
  fn from_stand_in(take value: json.RawJson) -> ExactSeconds<below, above>? {
    if value.text().starts_with(`"`) { return none }
    seconds = try json.try_decode<Seconds>(value.text())
    ExactSeconds { seconds: try SecondsWithin<below, above>.of(seconds) }
  }
}

pub type Delay = ExactSeconds<0, 600>
pub type Correction = ExactSeconds<max_correction_s, max_correction_s>

pub data Station {
  name: Name,
  lat: F64,
  lon: F64,
  p_correction_s: Correction = Correction {},
  s_correction_s: Correction = Correction {},
}

// This lists a station's fields again, since holding them in a `format.Flat` is slower to read, and
// changes which fault a complaint names.
pub data Sensor {
  name: Name,
  lat: F64,
  lon: F64,
  p_correction_s: Correction = Correction {},
  s_correction_s: Correction = Correction {},
  delay_s: Delay = Delay {},
}

// What a wave's time depends on, at a station or at a sensor.
pub data Place { position: Position, corrections: Corrections }

fn Place.new(lat: F64, lon: F64, p: Correction, s: Correction) -> Place {
  Place { position: Position { lat, lon }, corrections: Corrections { p: p.seconds, s: s.seconds } }
}

pub fn Station.place(self) -> Place { Place(@lat, @lon, @p_correction_s, @s_correction_s) }
pub fn Sensor.place(self) -> Place { Place(@lat, @lon, @p_correction_s, @s_correction_s) }

pub type Sensors = List<Sensor> where it.size <= 500
pub type Needed = Int where 1 <= it <= 500

pub data AlertPlan {
  sensors: Sensors,
  needed: Needed,             // how many sensors must report
  wave: Wave = :p,            // the one that sets a sensor off
  delay_s: Delay = Delay {},  // the time taken to decide and broadcast
}

// The reply repeats `id`, since datagrams can be lost, repeated and reordered.
pub data Request is Json {
  id: Name?,
  source: Source,
  stations: List<Station>,
  alert: AlertPlan? = none,
}

pub data Broadcast {
  at: Seconds,
  sensor: Name?,                // the one that set the alert off
  skipped: Size,                // how many sensors are out of range
  first_outside: Size? = none,  // the position of the first one that's outside the region
  raised: Size = 0,             // how many in range had their time for the alert's wave raised
}

pub Broadcast is Json { omits_defaults = true }

pub data Shortfall { skipped: Size, first_outside: Size? = none }

pub type Alert = ok(Broadcast) | too_few(Shortfall)
pub Alert is Json { tag = :member("status") }

pub fn Alert.without_sensor(self) -> Alert {
  claim match self {
    :ok(sent) => result == :ok(Broadcast {
      at: sent.at,
      sensor: none,
      skipped: sent.skipped,
      first_outside: sent.first_outside,
      raised: sent.raised,
    })
    :too_few(_) => result == self
  }

  if self is :ok(broadcast) { :ok(Broadcast { ..broadcast, sensor: none }) } else { self }
}

// The times are counted from the earthquake's start.
pub data Arrivals {
  km: Kilometers,
  p: Seconds,
  s: Seconds,
  gap: Seconds,
  raised: Bool = false,  // whether `p` or `s` is later than the model's time plus its correction
  warning: Seconds? = none,  // from the alert to the slow wave, if an alert goes out
}

pub Arrivals is Json { omits_defaults = true }

pub data Refusal { reason: OutOfRange }

pub type Outcome = ok(Arrivals) | refused(Refusal)
pub Outcome is Json { tag = :member("status") }

pub data Answer { name: Name, outcome: format.Flat<Outcome> }

pub type Status = ok | refused | duplicate_names
pub type NameList = stations | sensors

pub data Reply is Json {
  status: Status,
  id: Name?,
  reason: OutOfRange? = none,  // why the source was refused
  list: NameList? = none,      // where a name is repeated
  name: Name? = none,          // the first name in that list to repeat an earlier one
  alert: Alert? = none,
  answers: List<Answer>,
  omitted: Size,  // how many stations have no answer, which are the last ones in the request
}

// Returns the reply with the first of its omitted stations answered.
pub fn Reply.with_answer(self, name: Name, outcome: Outcome) -> Reply {
  require @omitted > 0

  answer = Answer { name, outcome: format.Flat(outcome) }
  Reply { ..self, answers: @answers + [answer], omitted: @omitted - 1 }
}

// The reply to a request that can't be read. It has no counts, since its stations aren't known.
pub data Complaint is Json { status: Text = "invalid", id: Name?, error: Text? }
