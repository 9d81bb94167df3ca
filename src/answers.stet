// Answers the stations, and fits as many as it can into the reply.
import json
import ./protocol { Alert, Arrivals, Kilometers, Name, Outcome, Place, Refusal, Reply, Station }
import ./timing { Quake, Timer }

part answer_rules

// Answers the stations in order, for as long as the reply fits in `room` bytes.
pub fn fill(unanswered: Reply, quake: Quake, stations: [Station], room: Int) -> Reply {
  require unanswered.answers.is_empty() and unanswered.omitted == stations.size
  claim is_filled(result, quake, stations, unanswered.alert, room)
  claim result
    == Reply { ..unanswered, alert: result.alert, answers: result.answers, omitted: result.omitted }

  first = stations.first() else return unanswered
  var timer = Timer(quake)
  first_outcome = outcome_at(edit timer, first.place(), unanswered.alert)
  var reply = with_first_answer(unanswered, first.name, first_outcome, room)
  for i in 1..stations.size {
    invariant reply.answers.size == i and reply.omitted == stations.size - i
    invariant has_first_answers(reply, quake, stations, room)
    invariant shows_alert(reply, unanswered.alert, room)

    station = stations[i]
    longer = reply.with_answer(station.name, outcome_at(edit timer, station.place(), reply.alert))
    if json.encode(longer).size > room { break }
    reply = longer
  }

  reply
}

// With no answers at all, a client would ask again forever. So the first always goes in, and the
// alert gives up its sensor's name if that's what it takes.
fn with_first_answer(unanswered: Reply, name: Name, outcome: Outcome, room: Int) -> Reply {
  whole = unanswered.with_answer(name, outcome)
  if json.encode(whole).size <= room { return whole }

  shorter = Reply { ..whole, alert: whole.alert?.without_sensor() }
  if json.encode(shorter).size > room { panic("the first answer fits in a reply") }
  shorter
}

fn outcome_at(edit timer: Timer, place: Place, alert: Alert?) -> Outcome {
  claim identical(timer.quake, old timer.quake)
  claim is_outcome_at(timer.quake, place, alert, result)

  times = timer.times_at(place) catch reason { return :refused(Refusal { reason }) }
  km = Kilometers.from_float(times.km, :half_even) else panic("a distance on Earth is finite")
  (p, s) = (times.p.seconds, times.s.seconds)
  warning = if alert is some(:ok(broadcast)) { s - broadcast.at } else { none }
  :ok(Arrivals { km, p, s, gap: s - p, raised: times.p.is_raised or times.s.is_raised, warning })
}
