// Works out when the alert goes out. Nothing here sees a request's stations.
import ./model { Model }
import ./protocol { Alert, AlertPlan, Broadcast, Name, Sensor, Shortfall }
import ./rays { Seconds, Wave }
import ./timing { Quake, Timer }

part alert_rules

data Report { time: Seconds, sensor: read Name, is_raised: Bool }

// The sensors have to have different names, or one would be counted twice.
pub fn decide(quake: Quake, plan: AlertPlan) -> Alert {
  // There's an alert just when enough sensors are in range, and the others are counted as skipped.
  spec in_range = count_in_range(quake, plan.sensors)
  claim match result {
    :ok(sent) => in_range >= plan.needed and in_range + sent.skipped == plan.sensors.size
    :too_few(short) => in_range < plan.needed and in_range + short.skipped == plan.sensors.size
  }

  // Either way, it points to the first sensor that's outside the region, if there is one.
  claim match result {
    :ok(sent) => is_first_outside(quake.model, plan.sensors, sent.first_outside)
    :too_few(short) => is_first_outside(quake.model, plan.sensors, short.first_outside)
  }

  // One delay before it goes out, enough have reported, and a millisecond sooner too few had.
  claim if result is :ok(sent) {
    moment = sent.at - plan.delay_s.seconds
    reported_by(quake, plan.wave, plan.sensors, moment.units) >= plan.needed
      and reported_by(quake, plan.wave, plan.sensors, moment.units - 1) < plan.needed
  }

  // It names a sensor that reported at that moment.
  claim if result is :ok(sent) {
    any sensor in plan.sensors {
      sent.sensor == sensor.name
        and quake.reaches(sensor.place())
        and report_time(quake, plan.wave, sensor) + plan.delay_s.seconds == sent.at
    }
  }

  // `raised` counts just the reports that are later than the plain sum. With none, each is exact.
  claim if result is :ok(sent) { sent.raised == count_raised(quake, plan.wave, plan.sensors) }
  claim if result is :ok(sent) and sent.raised == 0 { are_exact(quake, plan.wave, plan.sensors) }

  reports = reports_from(quake, plan.wave, plan.sensors)
  skipped = plan.sensors.size - reports.size
  region = quake.model.region
  first_outside = plan.sensors.find_where(sensor => not region.contains(sensor.place().position))
  if reports.size < plan.needed { return :too_few(Shortfall { skipped, first_outside }) }

  trigger = nth_report(reports, plan.needed)
  raised = reports.count(report => report.is_raised)
  :ok(Broadcast {
    at: trigger.time + plan.delay_s.seconds,
    sensor: trigger.sensor,
    skipped,
    first_outside,
    raised,
  })
}

// Returns a report from each sensor that's in range.
fn reports_from(quake: Quake, wave: Wave, sensors: [Sensor]) -> List<Report> {
  claim are_reports_of(quake, wave, sensors, result)

  var timer = Timer(quake), reports = List<Report>()
  for i, sensor in sensors {
    invariant identical(timer.quake, quake) and are_reports_of(quake, wave, sensors[..i], reports)

    arrival = timer.time_at(sensor.place(), wave) catch _ { continue }
    time = arrival.seconds + sensor.delay_s.seconds
    reports.push(Report { time, sensor: sensor.name, is_raised: arrival.is_raised })
  }

  reports
}

// Counts from 1, in order of time and then of name.
fn nth_report(reports: [Report], number: Int) -> Report {
  require 1 <= number <= reports.size
  claim reports.has(result)
  claim reports.count(report => report.time < result.time) < number
  claim reports.count(report => report.time <= result.time) >= number

  reports.sorted_by(report => (report.time, report.sensor[..]))[number - 1]
}
