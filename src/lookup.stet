// Works out the reply to a datagram.
import json
import ./alerts
import ./answers
import ./complaints
import ./model { Model }
import ./protocol { Reply, Request }
import ./repeats
import ./timing { Quake }

part reply_rules

// This much crosses any IPv6 path, and most others, without being split into fragments.
const max_reply_size = 1232

// A sender's address can be forged, so a much larger reply could be used to flood someone else.
const max_amplification = 3

// Returns none for a datagram that gets no reply.
pub fn respond(model: Model, datagram: [u8]) -> Text? uses nothing {
  // The limits are written out here, so that a change to the constants can't loosen the claims.
  spec limit = min(1232, 3 * datagram.size)
  claim if result is some(reply) { reply.size <= limit }

  // A request that can be read is sent its own reply, which is given all the room that there is.
  claim if read_request(datagram) returns request {
    result == json.encode(reply_to(model, request, limit))
  }

  room = min(max_reply_size, max_amplification * datagram.size)
  request = read_request(datagram) catch e {
    return checked_for_size(try complaints.complain(datagram, e, room), room)
  }

  checked_for_size(json.encode(reply_to(model, request, room)), room)
}

fn reply_to(model: Model, request: Request, room: Int) -> Reply {
  claim result.id == request.id
  claim has_true_status(model, request, result)
  claim counts_each_station(request, result)
  claim if result.status is not :ok { result.answers.is_empty() and result.alert is none }

  // An `ok` has the alert that was asked for, whatever the stations, and their own answers.
  claim if result.status is :ok {
    asked = Quake {
      model,
      epicenter: request.source.epicenter(),
      depth_km: request.source.depth_km,
    }

    decided = if request.alert is some(plan) { alerts.decide(asked, plan) } else { none }
    answers.is_filled(result, asked, request.stations, decided, room)
  }

  Request { id, source, stations, .. } = request
  unanswered = Reply { status: :ok, id, answers: [], omitted: stations.size }
  if repeats.first_in(request) is some(repeat) {
    return Reply { ..unanswered, status: :duplicate_names, list: repeat.list, name: repeat.name }
  }

  depth_km = model.source_depth(source.epicenter(), source.depth_km) catch reason {
    return Reply { ..unanswered, status: :refused, reason }
  }

  quake = Quake { model, epicenter: source.epicenter(), depth_km }
  alert = request.alert.map(plan => alerts.decide(quake, plan))
  answers.fill(Reply { ..unanswered, alert }, quake, stations, room)
}

fn read_request(datagram: [u8]) -> Request {
  json.decode_strict<Request>(datagram, accepts_non_finite: false)
}

// A reply is cut down to fit, but never loses its id or its first answer. Those always fit, since
// they're little more than what the request had to spell out. If a change ever broke that, it would
// be better to end the request than to send the reply.
fn checked_for_size(take reply: Text, room: Int) -> Text {
  if reply.size > room { panic("the shortest reply to a datagram fits in its room") }
  reply
}
