// Works out the reply to a datagram.
import format
import json
import ./earth { Position }
import ./model { Depth, Model }
import ./protocol { Answer, Arrivals, Kilometers, Outcome, Refusal, Reply, Request }
import ./rays

// Returns none for a datagram that gets no reply.
pub fn respond(model: Model, datagram: [u8]) -> Text? {
  request = json.decode_strict<Request>(datagram, accepts_non_finite: false) catch _ { return none }
  json.encode(reply_to(model, request))
}

fn reply_to(model: Model, request: Request) -> Reply {
  Request { id, source, stations } = request
  depth_km = model.source_depth(source.epicenter(), source.depth_km) catch reason {
    return Reply { status: :refused, id, reason, answers: [], omitted: stations.size }
  }

  answers = stations.map(station => Answer {
    name: station.name,
    outcome: format.Flat(outcome_at(model, source.epicenter(), depth_km, station.position())),
  })

  Reply { status: :ok, id, answers, omitted: 0 }
}

fn outcome_at(model: Model, epicenter: Position, depth_km: Depth, station: Position) -> Outcome {
  distance = model.station_distance(epicenter, station) catch reason {
    return :refused(Refusal { reason })
  }

  km = Kilometers.from_float(distance, :half_even) else panic("a distance on Earth is finite")
  p = rays.first_arrival(model.layers, :p, depth_km, distance)
  s = rays.first_arrival(model.layers, :s, depth_km, distance)
  :ok(Arrivals { km, p, s, gap: s - p })
}
