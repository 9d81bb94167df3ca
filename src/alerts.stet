// Works out when the alert goes out. Nothing here sees a request's stations.
import ./earth { Position }
import ./model { Depth, Model }
import ./protocol { Alert, AlertPlan, Broadcast, Name, Sensor, Shortfall }
import ./rays { Paths, Seconds }

data Report { time: Seconds, sensor: Name }

// The sensors have to have different names, or one would be counted twice.
pub fn decide(model: Model, epicenter: Position, depth_km: Depth, plan: AlertPlan) -> Alert {
  paths = Paths(model.layers, plan.wave, depth_km)
  reports = plan.sensors.filter_map(sensor => report_from(model, epicenter, paths, sensor))
  skipped = plan.sensors.size - reports.size
  if reports.size < plan.needed { return :too_few(Shortfall { skipped }) }

  trigger = nth_report(reports, plan.needed)
  :ok(Broadcast { at: trigger.time + plan.delay_s.seconds, sensor: trigger.sensor, skipped })
}

// Returns none for a sensor that's out of range.
fn report_from(model: Model, epicenter: Position, paths: Paths, sensor: Sensor) -> Report? {
  km = model.station_distance(epicenter, sensor.position()) catch _ { return none }
  Report { time: paths.first_arrival(km) + sensor.delay_s.seconds, sensor: sensor.name }
}

// Counts from 1, in order of time and then of name.
fn nth_report(reports: [Report], number: Int) -> Report {
  require 1 <= number <= reports.size

  reports.sorted_by(report => (report.time, report.sensor[..]))[number - 1]
}
