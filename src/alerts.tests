import ./protocol { Delay }
import ./rays { Wave }
import ./samples { Site, goes_out }

fn Site.sensor(self, name: Name, delay: Seconds = 0) -> Sensor {
  Sensor { name, lat: @lat, lon: @lon, delay_s: Delay { seconds: delay } }
}

fn sensors_at(sites: [Site]) -> List<Sensor> { sites.map(site => site.sensor(site.label)) }

fn alert_for(plan: AlertPlan) -> Alert {
  model = samples.example_model()
  decide(samples.example_quake(model), plan)
}

test "the alert goes out its own delay after the last report that it needs" {
  plan = AlertPlan { sensors: sensors_at([:c, :a, :b]), needed: 2, delay_s: Delay { seconds: 3 } }
  expect alert_for(plan) == goes_out(11.064, "B")
}

test "a sensor that's out of range is skipped, and never reports" {
  sensors = sensors_at([:c, :a, :b, :outside, :too_far])
  expect alert_for(AlertPlan { sensors, needed: 3 })
    == goes_out(14.818, "C", skipped: 2, first_outside: 3)
  expect alert_for(AlertPlan { sensors, needed: 4 })
    == :too_few(Shortfall { skipped: 2, first_outside: 3 })
  expect alert_for(AlertPlan { sensors: [], needed: 1 }) == :too_few(Shortfall { skipped: 0 })
}

test "reports at the same time are ordered by name, byte for byte" {
  (first, second) =
    each(("a", "b"), ("Z", "a"), ("10", "9"), ("a", "ab"), ("z", "é"), ("\u{fffd}", "\u{1f30e}"))
  sensors: List<Sensor> = [Site.a.sensor(second), Site.a.sensor(first)]
  expect alert_for(AlertPlan { sensors, needed: 1 }) == goes_out(4.653, first)
  expect alert_for(AlertPlan { sensors, needed: 2 }) == goes_out(4.653, second)
}

test "reports in the same millisecond are a tie, whichever wave arrived first" {
  barely_nearer = Sensor { ..Site.a.sensor("b"), lon: Site.a.lon - 1e-7 }
  expect alert_for(AlertPlan { sensors: [barely_nearer, Site.a.sensor("a")], needed: 1 })
    == goes_out(4.653, "a")
  expect alert_for(AlertPlan {
    sensors: [Site.a.sensor("b", 3.411), Site.b.sensor("a")],
    needed: 1,
  }) == goes_out(8.064, "a")
}

data Link { site: Site, delay: Delay }
type Links = List<Link> where it.size <= 12

fn Link.reports_at(self, wave: Wave) -> Seconds? {
  @site.time(wave).map(time => time + @delay.seconds)
}

// This sorts nothing, and takes its times from the table.
test "the alert waits for the earliest moment by which enough have reported, in any order" (
  links: Links,
  wave: Wave,
  delay_s: Delay,
) {
  sensors = List.filled_by(links.size, i => links[i].site.sensor("{i}", links[i].delay.seconds))
  times = links.filter_map(link => link.reports_at(wave))
  skipped = links.count(link => link.site is :outside | :too_far)
  first_outside = links.find_where(link => link.site is :outside)
  first_reversed = links.reversed().find_where(link => link.site is :outside)
  for needed in 1..=links.size + 1 {
    plan = AlertPlan { sensors, needed, wave, delay_s }
    alert = alert_for(plan)
    expect alert_for(AlertPlan { ..plan, sensors: sensors.reversed() }) == match alert {
      :ok(sent) => :ok(Broadcast { ..sent, first_outside: first_reversed })
      :too_few(short) => :too_few(Shortfall { ..short, first_outside: first_reversed })
    }

    moments = times.filter(moment => times.count(time => time <= moment) >= needed)
    if moments.min() is some(earliest) {
      expect alert is :ok(sent)
        and sent.at == earliest + delay_s.seconds
        and sent.skipped == skipped
        and sent.first_outside == first_outside
    } else {
      expect alert == :too_few(Shortfall { skipped, first_outside })
    }
  }
}
