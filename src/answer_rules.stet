// What the claims mean by the right answer for a station, and by a reply that's full.
part of answers

// The reply has this alert and the first stations' own answers, and leaves out only what won't fit.
pub spec fn is_filled(
  reply: Reply,
  quake: Quake,
  stations: [Station],
  alert: Alert?,
  room: Int,
) -> Bool {
  reply.answers.size + reply.omitted == stations.size
    and has_first_answers(reply, quake, stations, room)
    and omits_only_for_room(reply, quake, stations, room)
    and shows_alert(reply, alert, room)
}

// There's at least one if there are any stations, so that asking again gets further, and they fit.
spec fn has_first_answers(reply: Reply, quake: Quake, stations: [Station], room: Int) -> Bool {
  require reply.answers.size <= stations.size

  are_own = every i, answer in reply.answers {
    answer.name == stations[i].name
      and is_outcome_at(quake, stations[i].place(), reply.alert, answer.outcome.value)
  }

  are_own and (stations.is_empty() or (reply.answers.size > 0 and json.encode(reply).size <= room))
}

spec fn omits_only_for_room(reply: Reply, quake: Quake, stations: [Station], room: Int) -> Bool {
  require reply.answers.size + reply.omitted == stations.size

  next = stations.get(reply.answers.size) else return true
  any outcome: Outcome {
    is_outcome_at(quake, next.place(), reply.alert, outcome)
      and json.encode(reply.with_answer(next.name, outcome)).size > room
  }
}

// The alert's sensor is left out only if the first answer wouldn't fit with it.
spec fn shows_alert(reply: Reply, alert: Alert?, room: Int) -> Bool {
  if reply.alert == alert { return true }
  first = reply.answers.first() else return false
  omitted = reply.omitted + reply.answers.size - 1
  shortest = Reply { ..reply, alert, answers: [first], omitted }
  reply.alert == alert?.without_sensor() and json.encode(shortest).size > room
}

// A place has times just when it's in range, and otherwise the reason for refusing it is true.
spec fn is_outcome_at(quake: Quake, place: Place, alert: Alert?, outcome: Outcome) -> Bool {
  match outcome {
    :ok(arrivals) => quake.reaches(place)
      and has_times_of(quake, place, arrivals)
      and is_marked_truly(quake, place, arrivals)
      and has_warning_of(alert, arrivals)
    :refused(refusal) => not quake.reaches(place)
      and quake.model.is_true_of_place(refusal.reason, quake.epicenter, place.position)
      and (refusal.reason is :too_far) == quake.model.covers_place(place.position)
  }
}

spec fn has_times_of(quake: Quake, place: Place, arrivals: Arrivals) -> Bool {
  arrivals.km == Kilometers.from_float(quake.epicenter.km_to(place.position), :half_even)
    and arrivals.p == quake.shown_time(place, :p)
    and arrivals.s == quake.shown_time(place, :s)
    and arrivals.gap == arrivals.s - arrivals.p
}

// Unmarked times are exactly the model's plus the corrections, and a mark is never false.
spec fn is_marked_truly(quake: Quake, place: Place, arrivals: Arrivals) -> Bool {
  (sum_p, sum_s) = (quake.plain_sum(place, :p), quake.plain_sum(place, :s))
  if arrivals.raised {
    arrivals.p > sum_p or arrivals.s > sum_s
  } else {
    arrivals.p == sum_p and arrivals.s == sum_s
  }
}

// A warning is the difference between two times that are shown, and never comes without an alert.
spec fn has_warning_of(alert: Alert?, arrivals: Arrivals) -> Bool {
  if alert is some(:ok(broadcast)) {
    arrivals.warning is some(warning) and warning == arrivals.s - broadcast.at
  } else {
    arrivals.warning is none
  }
}
