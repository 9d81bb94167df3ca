// What requests and replies hold. Each is one JSON object, in one datagram.
import format
import json { Json }
import ./earth { Position }
import ./model { OutOfRange }
import ./rays { Seconds }

pub type Name = Text where 1 <= it.size <= 64
pub type Kilometers = Decimal(3)

pub data Source { lat: F64, lon: F64, depth_km: F64 }
pub data Station { name: Name, lat: F64, lon: F64 }

// The reply repeats `id`, since datagrams can be lost, repeated and reordered.
pub data Request is Json { id: Name?, source: Source, stations: List<Station> }

pub fn Source.epicenter(self) -> Position { Position { lat: @lat, lon: @lon } }
pub fn Station.position(self) -> Position { Position { lat: @lat, lon: @lon } }

// The times are counted from the earthquake's start.
pub data Arrivals { km: Kilometers, p: Seconds, s: Seconds, gap: Seconds }

pub data Refusal { reason: OutOfRange }

pub type Outcome = ok(Arrivals) | refused(Refusal)
pub Outcome is Json { tag = :member("status") }

pub data Answer { name: Name, outcome: format.Flat<Outcome> }

pub type Status = ok | refused | duplicate_names

pub data Reply is Json {
  status: Status,
  id: Name?,
  reason: OutOfRange? = none,  // why the source was refused
  answers: List<Answer>,
  omitted: Size,  // how many stations have no answer, which are the last ones in the request
}

// Returns the reply with the first of its omitted stations answered.
pub fn Reply.with_answer(self, name: Name, outcome: Outcome) -> Reply {
  require @omitted > 0

  answer = Answer { name, outcome: format.Flat(outcome) }
  Reply { ..self, answers: @answers + [answer], omitted: @omitted - 1 }
}

// The reply to a request that can't be read. It has no counts, since its stations aren't known.
pub data Complaint is Json { status: Text = "invalid", id: Name?, error: Text? }

// Tells an attempt at a request from other traffic, which gets no reply. Two servers that
// complained about each other's replies would never stop.
pub fn looks_like_request(datagram: [u8]) -> Bool {
  not datagram.starts_with(`{"status":`)
    and (datagram.contains(`"source"`) or datagram.contains(`"stations"`))
}
