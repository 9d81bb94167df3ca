// Works out the reply to a datagram.
import format
import json
import ./alerts
import ./complaints
import ./model { Depth, Model }
import ./protocol {
  Alert, Answer, Arrivals, Kilometers, Name, Outcome, Place, Refusal, Reply, Request, Station,
}
import ./repeats
import ./timing { Quake, Timer }

// This much crosses any IPv6 path, and most others, without being split into fragments.
const max_reply_size = 1232

// A sender's address can be forged, so a much larger reply could be used to flood someone else.
const max_amplification = 3

// Returns none for a datagram that gets no reply.
pub fn respond(model: Model, datagram: [u8]) -> Text? uses nothing {
  // The limits are written out here, so that a change to the constants can't loosen the claims.
  spec limit = min(1232, 3 * datagram.size)
  claim if result is some(reply) { reply.size <= limit }

  // A request that can be read is sent its own reply, which is given all the room that there is.
  claim if read_request(datagram) returns request {
    result == json.encode(reply_to(model, request, limit))
  }

  room = min(max_reply_size, max_amplification * datagram.size)
  request = read_request(datagram) catch e {
    return checked_for_size(try complaints.complain(datagram, e, room), room)
  }

  checked_for_size(json.encode(reply_to(model, request, room)), room)
}

fn read_request(datagram: [u8]) -> Request {
  json.decode_strict<Request>(datagram, accepts_non_finite: false)
}

// A reply is cut down to fit, but never loses its id or its first answer. Those always fit, since
// they're little more than what the request had to spell out. If a change ever broke that, it would
// be better to end the request than to send the reply.
fn checked_for_size(take reply: Text, room: Int) -> Text {
  if reply.size > room { panic("the shortest reply to a datagram fits in its room") }
  reply
}

// Answers the stations in order, for as long as the reply fits in `room` bytes.
fn reply_to(model: Model, request: Request, room: Int) -> Reply {
  // Each station is answered in its turn or counted as omitted, and no name is answered twice.
  claim result.answers.size + result.omitted == request.stations.size
  claim every i, answer in result.answers { answer.name == request.stations[i].name }
  claim every i in 0..result.answers.size {
    every j in 0..i { result.answers[j].name != result.answers[i].name }
  }

  // A request is turned down just when a name repeats or the source is out of range.
  spec epicenter = request.source.epicenter()
  spec names_differ = repeats.points_to_first(request, none, none)
  claim (result.status is :ok)
    == (names_differ and model.covers_source(epicenter, request.source.depth_km))
  claim if result.status is not :ok { result.answers.is_empty() }

  // The reply says which request it's for, and why that was turned down.
  claim result.id == request.id
  claim (result.status is :duplicate_names) == not names_differ
  claim (result.status is :refused) == (result.reason is not none)
  claim if result.reason is some(reason) {
    model.is_true_of_source(reason, epicenter, request.source.depth_km)
  }

  claim repeats.points_to_first(request, result.list, result.name)

  spec asked_quake = Quake { model, epicenter, depth_km: request.source.depth_km }

  // An answer is the one for its own station, and never makes the reply too large.
  claim every i, answer in result.answers {
    is_outcome_at(asked_quake, request.stations[i].place(), result.alert, answer.outcome.value)
  }

  claim if not result.answers.is_empty() { json.encode(result).size <= room }

  // Stations are omitted only if the next answer doesn't fit, and asking again always gets further.
  claim if result.status is :ok and result.omitted > 0 {
    station = request.stations[result.answers.size]
    any outcome: Outcome {
      is_outcome_at(asked_quake, station.place(), result.alert, outcome)
        and json.encode(result.with_answer(station.name, outcome)).size > room
    }
  }

  claim if result.status is :ok and not request.stations.is_empty() {
    not result.answers.is_empty()
  }

  // An `ok` has the alert that was asked for, whatever the stations and the room.
  claim (result.alert is not none) == (result.status is :ok and request.alert is not none)
  claim if result.alert is some(shown) and request.alert is some(plan) {
    decided = alerts.decide(asked_quake, plan)
    shown == decided or shown == decided.without_sensor()
  }

  // Its sensor is left out only if the first answer wouldn't fit with it.
  claim if result.alert is some(:ok(shown))
      and shown.sensor is none
      and request.alert is some(plan) {
    alert = alerts.decide(asked_quake, plan)
    unanswered = Reply { ..result, alert, answers: [], omitted: request.stations.size }
    result.answers.first() is some(first)
      and json.encode(unanswered.with_answer(first.name, first.outcome.value)).size > room
  }

  Request { id, source, stations, alert: asked } = request
  var reply = Reply { status: :ok, id, answers: [], omitted: stations.size }
  if repeats.first_in(request) is some(repeat) {
    return Reply { ..reply, status: :duplicate_names, list: repeat.list, name: repeat.name }
  }

  depth_km = model.source_depth(source.epicenter(), source.depth_km) catch reason {
    return Reply { ..reply, status: :refused, reason }
  }

  quake = Quake { model, epicenter: source.epicenter(), depth_km }
  reply.alert = asked.map(plan => alerts.decide(quake, plan))
  var timer = Timer(quake)
  for station in stations {
    outcome = outcome_at(edit timer, station.place(), reply.alert)
    longer = reply.with_answer(station.name, outcome)
    if json.encode(longer).size <= room {
      reply = longer
    } else if reply.answers.is_empty() {
      // With no answers at all, a client would ask again forever.
      reply = Reply { ..longer, alert: longer.alert?.without_sensor() }
      if json.encode(reply).size > room { panic("the first answer fits in a reply") }
    } else {
      break
    }
  }

  reply
}

fn outcome_at(edit timer: Timer, place: Place, alert: Alert?) -> Outcome {
  claim identical(timer.quake, old timer.quake)
  claim is_outcome_at(timer.quake, place, alert, result)

  times = timer.times_at(place) catch reason { return :refused(Refusal { reason }) }
  km = Kilometers.from_float(times.km, :half_even) else panic("a distance on Earth is finite")
  (p, s) = (times.p.seconds, times.s.seconds)
  warning = if alert is some(:ok(broadcast)) { s - broadcast.at } else { none }
  :ok(Arrivals { km, p, s, gap: s - p, raised: times.p.is_raised or times.s.is_raised, warning })
}

// A place has times just when it's in range, and otherwise the reason for refusing it is true.
spec fn is_outcome_at(quake: Quake, place: Place, alert: Alert?, outcome: Outcome) -> Bool {
  match outcome {
    :ok(arrivals) => quake.reaches(place)
      and has_times_of(quake, place, arrivals)
      and is_marked_truly(quake, place, arrivals)
      and has_warning_of(alert, arrivals)
    :refused(refusal) => not quake.reaches(place)
      and quake.model.is_true_of_place(refusal.reason, quake.epicenter, place.position)
      and (refusal.reason is :too_far) == quake.model.covers_place(place.position)
  }
}

spec fn has_times_of(quake: Quake, place: Place, arrivals: Arrivals) -> Bool {
  arrivals.km == Kilometers.from_float(quake.epicenter.km_to(place.position), :half_even)
    and arrivals.p == quake.shown_time(place, :p)
    and arrivals.s == quake.shown_time(place, :s)
    and arrivals.gap == arrivals.s - arrivals.p
}

// Unmarked times are exactly the model's plus the corrections, and a mark is never false.
spec fn is_marked_truly(quake: Quake, place: Place, arrivals: Arrivals) -> Bool {
  (sum_p, sum_s) = (quake.plain_sum(place, :p), quake.plain_sum(place, :s))
  if arrivals.raised {
    arrivals.p > sum_p or arrivals.s > sum_s
  } else {
    arrivals.p == sum_p and arrivals.s == sum_s
  }
}

// A warning is the difference between two times that are shown, and never comes without an alert.
spec fn has_warning_of(alert: Alert?, arrivals: Arrivals) -> Bool {
  if alert is some(:ok(broadcast)) {
    arrivals.warning is some(warning) and warning == arrivals.s - broadcast.at
  } else {
    arrivals.warning is none
  }
}
