// What requests and replies hold. Each is one JSON object, in one datagram.
import json { Json }
import ./earth { Position }

pub type Name = Text where 1 <= it.size <= 64
pub type Kilometers = Decimal(3)

pub data Source { lat: F64, lon: F64, depth_km: F64 }
pub data Station { name: Name, lat: F64, lon: F64 }

// The reply repeats `id`, since datagrams can be lost, repeated and reordered.
pub data Request is Json { id: Name?, source: Source, stations: List<Station> }

pub fn Source.epicenter(self) -> Position { Position { lat: @lat, lon: @lon } }
pub fn Station.position(self) -> Position { Position { lat: @lat, lon: @lon } }

pub data Answer { name: Name, km: Kilometers }
pub data Reply is Json { id: Name?, answers: List<Answer> }
