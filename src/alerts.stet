// Works out when the alert goes out. Nothing here sees a request's stations.
import ./corrections { CorrectedTime, Corrections }
import ./earth { Position }
import ./model { Depth, Distance, Model }
import ./protocol { Alert, AlertPlan, Broadcast, Name, Sensor, Shortfall }
import ./rays { Paths, Seconds }

data Report { time: Seconds, sensor: Name, is_raised: Bool }

// The paths of the wave that sets the sensors off. Finding paths is costly, so the slow wave has
// the fast one's with it only if some sensor's corrections could swap the two.
type SensorPaths = p(Paths) | s(Paths, Paths?)

// The sensors have to have different names, or one would be counted twice.
pub fn decide(model: Model, epicenter: Position, depth_km: Depth, plan: AlertPlan) -> Alert {
  // There's an alert just when enough sensors are in range, and the others are counted as skipped.
  spec in_range = count_in_range(model, epicenter, plan.sensors)
  claim match result {
    :ok(sent) => in_range >= plan.needed and in_range + sent.skipped == plan.sensors.size
    :too_few(short) => in_range < plan.needed and in_range + short.skipped == plan.sensors.size
  }

  // Either way, it points to the first sensor that's outside the region, if there is one.
  claim match result {
    :ok(sent) => is_first_outside(model, plan.sensors, sent.first_outside)
    :too_few(short) => is_first_outside(model, plan.sensors, short.first_outside)
  }

  // One delay before it goes out, enough have reported, and a millisecond sooner too few had.
  claim if result is :ok(sent) {
    wave = paths_for(model, depth_km, plan)
    moment = sent.at - plan.delay_s.seconds
    reported_by(model, epicenter, wave, plan.sensors, moment.units) >= plan.needed
      and reported_by(model, epicenter, wave, plan.sensors, moment.units - 1) < plan.needed
  }

  // It names a sensor that reported at that moment.
  claim if result is :ok(sent) {
    wave = paths_for(model, depth_km, plan)
    any sensor in plan.sensors {
      sent.sensor == sensor.name
        and report_from(model, epicenter, wave, sensor) is some(report)
        and report.time + plan.delay_s.seconds == sent.at
    }
  }

  // `raised` counts just the reports that are later than the plain sum.
  claim if result is :ok(sent) {
    sent.raised == count_raised(model, epicenter, paths_for(model, depth_km, plan), plan.sensors)
  }

  paths = paths_for(model, depth_km, plan)
  reports = reports_from(model, epicenter, paths, plan.sensors)
  skipped = plan.sensors.size - reports.size
  first_outside =
    plan.sensors.find_where(sensor => not model.region.contains(sensor.place().position))
  if reports.size < plan.needed { return :too_few(Shortfall { skipped, first_outside }) }

  trigger = nth_report(reports, plan.needed)
  raised = reports.count(report => report.is_raised)
  :ok(Broadcast {
    at: trigger.time + plan.delay_s.seconds,
    sensor: trigger.sensor,
    skipped,
    first_outside,
    raised,
  })
}

// With no mark, each report behind `at` is exactly the model's time plus the correction and delay.
pub proof fn unmarked_reports_are_exact(
  model: Model,
  epicenter: Position,
  depth_km: Depth,
  plan: AlertPlan,
) {
  claim if decide(model, epicenter, depth_km, plan) returns alert
      and alert is :ok(sent)
      and sent.raised == 0 {
    every sensor in plan.sensors {
      if report_from(model, epicenter, paths_for(model, depth_km, plan), sensor) is some(report) {
        km = epicenter.km_to(sensor.place().position)
        correction = if plan.wave is :p { sensor.p_correction_s } else { sensor.s_correction_s }
        report.time
          == Paths(model.layers, plan.wave, depth_km).first_arrival(km)
            + correction.seconds
            + sensor.delay_s.seconds
      }
    }
  }
}

// A sensor reports at the time that a station like it would be shown, plus its own delay. The
// claims of `outcome_at` in lookup.stet give a station's times in the same terms.
pub proof fn sensors_are_timed_like_stations(
  model: Model,
  epicenter: Position,
  depth_km: Depth,
  plan: AlertPlan,
) {
  claim every sensor in plan.sensors {
    if report_from(model, epicenter, paths_for(model, depth_km, plan), sensor) is some(report) {
      km = epicenter.km_to(sensor.place().position)
      (p, s) = sensor.place().corrections.applied_to(
        Paths(model.layers, :p, depth_km).first_arrival(km),
        Paths(model.layers, :s, depth_km).first_arrival(km),
      )
      report.time == sensor.delay_s.seconds + if plan.wave is :p { p } else { s }
    }
  }
}

pub proof fn order_of_sensors_is_ignored(
  model: Model,
  epicenter: Position,
  depth_km: Depth,
  plan: AlertPlan,
  shuffled: AlertPlan,
) {
  require is_permutation(plan.sensors, shuffled.sensors)
  require (plan.needed, plan.wave, plan.delay_s)
    == (shuffled.needed, shuffled.wave, shuffled.delay_s)

  claim if decide(model, epicenter, depth_km, plan) returns alert
      and decide(model, epicenter, depth_km, shuffled) returns reordered
      and alert is :ok(sent) {
    reordered is :ok(other) and other.at == sent.at
  }

  // If either went out sooner, enough sensors would have reported before the other's moment.
  if decide(model, epicenter, depth_km, plan) returns alert
      and decide(model, epicenter, depth_km, shuffled) returns reordered
      and alert is :ok(sent)
      and reordered is :ok(other) {
    paths = paths_for(model, depth_km, plan)
    ms = (sent.at - plan.delay_s.seconds).units
    other_ms = (other.at - plan.delay_s.seconds).units
    no_fewer_later(model, epicenter, paths, plan.sensors, shuffled.sensors, ms, other_ms - 1)
    no_fewer_later(model, epicenter, paths, shuffled.sensors, plan.sensors, other_ms, ms - 1)
  }
}

proof fn no_fewer_later(
  model: Model,
  epicenter: Position,
  paths: SensorPaths,
  a: [Sensor],
  b: [Sensor],
  ms: Int,
  later_ms: Int,
) {
  require is_permutation(a, b)
  claim if ms <= later_ms {
    reported_by(model, epicenter, paths, a, ms) <= reported_by(model, epicenter, paths, b, later_ms)
  }
}

spec fn count_in_range(model: Model, epicenter: Position, sensors: [Sensor]) -> Int {
  sensors.count(sensor => model.is_in_range(epicenter, sensor.place().position))
}

spec fn is_first_outside(model: Model, sensors: [Sensor], position: Size?) -> Bool {
  first = position
    else return every sensor in sensors { model.covers_place(sensor.place().position) }
  first < sensors.size
    and not model.covers_place(sensors[first].place().position)
    and every i in 0..first { model.covers_place(sensors[i].place().position) }
}

// How many of the sensors have reported, this many milliseconds after the earthquake starts.
spec fn reported_by(
  model: Model,
  epicenter: Position,
  paths: SensorPaths,
  sensors: [Sensor],
  ms: Int,
) -> Int {
  sensors.count(sensor => {
    report_from(model, epicenter, paths, sensor) is some(report) and report.time.units <= ms
  })
}

spec fn count_raised(
  model: Model,
  epicenter: Position,
  paths: SensorPaths,
  sensors: [Sensor],
) -> Int {
  sensors.count(sensor => {
    report_from(model, epicenter, paths, sensor) is some(report)
      and report.time.units > plain_sum_ms(paths, epicenter.km_to(sensor.place().position), sensor)
  })
}

// The model's time for the alert's wave, plus the sensor's correction for that wave and its delay.
spec fn plain_sum_ms(paths: SensorPaths, km: Distance, sensor: Sensor) -> Int {
  sensor.delay_s.seconds.units + match paths {
    :p(fast) => fast.first_arrival(km).units + sensor.p_correction_s.seconds.units
    :s(slow, _) => slow.first_arrival(km).units + sensor.s_correction_s.seconds.units
  }
}

fn paths_for(model: Model, depth_km: Depth, plan: AlertPlan) -> SensorPaths {
  // The fast wave's paths are left out only if no sensor needs them.
  claim if result is :s(_, none) {
    every sensor in plan.sensors { not sensor.place().corrections.could_swap_waves() }
  }

  paths = Paths(model.layers, plan.wave, depth_km)
  if plan.wave is :p { return :p(paths) }
  needs_fast = plan.sensors.any(sensor => sensor.place().corrections.could_swap_waves())
  :s(paths, if needs_fast { Paths(model.layers, :p, depth_km) } else { none })
}

fn reports_from(
  model: Model,
  epicenter: Position,
  paths: SensorPaths,
  sensors: [Sensor],
) -> List<Report> {
  claim result.size == count_in_range(model, epicenter, sensors)
  claim every ms: Int {
    result.count(report => report.time.units <= ms)
      == reported_by(model, epicenter, paths, sensors, ms)
  }

  claim result.count(report => report.is_raised) == count_raised(model, epicenter, paths, sensors)

  sensors.filter_map(sensor => report_from(model, epicenter, paths, sensor))
}

// Returns none for a sensor that's out of range.
fn report_from(model: Model, epicenter: Position, paths: SensorPaths, sensor: Sensor) -> Report? {
  claim (result is not none) == model.is_in_range(epicenter, sensor.place().position)
  claim if result is some(report) {
    arrival = paths.time_at(epicenter.km_to(sensor.place().position), sensor.place().corrections)
    report.sensor == sensor.name and report.time == arrival.seconds + sensor.delay_s.seconds
  }

  claim if result is some(report) {
    sum_ms = plain_sum_ms(paths, epicenter.km_to(sensor.place().position), sensor)
    if report.is_raised { report.time.units > sum_ms } else { report.time.units == sum_ms }
  }

  km = model.place_distance(epicenter, sensor.place().position) catch _ { return none }
  arrival = paths.time_at(km, sensor.place().corrections)
  Report {
    time: arrival.seconds + sensor.delay_s.seconds,
    sensor: sensor.name,
    is_raised: arrival.is_raised,
  }
}

fn SensorPaths.time_at(self, km: Distance, corrections: Corrections) -> CorrectedTime {
  match self {
    :p(fast) => corrections.p_time(fast.first_arrival(km))
    :s(slow, fast) => corrections.s_time(slow.first_arrival(km), () => {
      (fast else panic("the fast wave's paths are found if a sensor needs them")).first_arrival(km)
    })
  }
}

// Counts from 1, in order of time and then of name.
fn nth_report(reports: [Report], number: Int) -> Report {
  require 1 <= number <= reports.size
  claim reports.has(result)
  claim reports.count(report => report.time < result.time) < number
  claim reports.count(report => report.time <= result.time) >= number

  reports.sorted_by(report => (report.time, report.sensor[..]))[number - 1]
}
