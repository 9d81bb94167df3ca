// Works out the reply to a datagram.
import json
import ./protocol { Answer, Kilometers, Reply, Request, Source, Station }

// Returns none for a datagram that gets no reply.
pub fn respond(datagram: [u8]) -> Text? {
  request = json.decode_strict<Request>(datagram, accepts_non_finite: false) catch _ { return none }
  answers = request.stations.map(station => answer(request.source, station))
  json.encode(Reply { id: request.id, answers })
}

fn answer(source: Source, station: Station) -> Answer {
  distance = source.epicenter().km_to(station.position())
  km = Kilometers.from_float(distance, :half_even) else panic("a distance on Earth is finite")
  Answer { name: station.name, km }
}
