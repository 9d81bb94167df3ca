// What the claims mean by a sensor's report, and the rule that the sensors' order doesn't matter.
part of alerts

// A sensor reports at the time that a station like it would be shown, plus its own delay.
spec fn report_time(quake: Quake, wave: Wave, sensor: Sensor) -> Seconds {
  quake.shown_time(sensor.place(), wave) + sensor.delay_s.seconds
}

spec fn count_in_range(quake: Quake, sensors: [Sensor]) -> Int {
  sensors.count(sensor => quake.reaches(sensor.place()))
}

// How many of the sensors have reported, this many milliseconds after the earthquake starts.
spec fn reported_by(quake: Quake, wave: Wave, sensors: [Sensor], ms: Int) -> Int {
  sensors.count(sensor => {
    quake.reaches(sensor.place()) and report_time(quake, wave, sensor).units <= ms
  })
}

spec fn count_raised(quake: Quake, wave: Wave, sensors: [Sensor]) -> Int {
  sensors.count(sensor => {
    place = sensor.place()
    quake.reaches(place) and quake.shown_time(place, wave) > quake.plain_sum(place, wave)
  })
}

spec fn are_exact(quake: Quake, wave: Wave, sensors: [Sensor]) -> Bool {
  every sensor in sensors {
    place = sensor.place()
    if quake.reaches(place) {
      quake.shown_time(place, wave) == quake.plain_sum(place, wave)
    }
  }
}

spec fn is_first_outside(model: Model, sensors: [Sensor], position: Size?) -> Bool {
  first = position
    else return every sensor in sensors { model.covers_place(sensor.place().position) }
  first < sensors.size
    and not model.covers_place(sensors[first].place().position)
    and every i in 0..first { model.covers_place(sensors[i].place().position) }
}

// All that `decide` needs to know of the reports.
spec fn are_reports_of(quake: Quake, wave: Wave, sensors: [Sensor], reports: [Report]) -> Bool {
  are_timely = every ms: Int {
    reports.count(report => report.time.units <= ms) == reported_by(quake, wave, sensors, ms)
  }

  are_real = every report in reports {
    any sensor in sensors {
      report.sensor == sensor.name
        and quake.reaches(sensor.place())
        and report.time == report_time(quake, wave, sensor)
    }
  }

  raised = reports.count(report => report.is_raised)
  reports.size == count_in_range(quake, sensors)
    and are_timely
    and are_real
    and raised == count_raised(quake, wave, sensors)
    and if raised == 0 { are_exact(quake, wave, sensors) }
}

pub proof fn order_of_sensors_is_ignored(quake: Quake, plan: AlertPlan, shuffled: AlertPlan) {
  require is_permutation(plan.sensors, shuffled.sensors)
  require (plan.needed, plan.wave, plan.delay_s)
    == (shuffled.needed, shuffled.wave, shuffled.delay_s)

  claim if decide(quake, plan) returns alert
      and decide(quake, shuffled) returns reordered
      and alert is :ok(sent) {
    reordered is :ok(other) and other.at == sent.at
  }

  // If either went out sooner, enough sensors would have reported before the other's moment.
  if decide(quake, plan) returns alert
      and decide(quake, shuffled) returns reordered
      and alert is :ok(sent)
      and reordered is :ok(other) {
    ms = (sent.at - plan.delay_s.seconds).units
    other_ms = (other.at - plan.delay_s.seconds).units
    no_fewer_later(quake, plan.wave, plan.sensors, shuffled.sensors, ms, other_ms - 1)
    no_fewer_later(quake, plan.wave, shuffled.sensors, plan.sensors, other_ms, ms - 1)
  }
}

proof fn no_fewer_later(
  quake: Quake,
  wave: Wave,
  a: [Sensor],
  b: [Sensor],
  ms: Int,
  later_ms: Int,
) {
  require is_permutation(a, b)
  claim if ms <= later_ms {
    reported_by(quake, wave, a, ms) <= reported_by(quake, wave, b, later_ms)
  }
}
