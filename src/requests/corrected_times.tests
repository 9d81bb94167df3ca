// What corrections do to stations and sensors. A time that's raised is in raised_times.tests.
import ../corrections { Corrections }
import ../protocol { Delay, Reply }
import ../rays { Seconds, Wave }
import ../samples { Site, SiteInRange, a, b, c, drill, goes_out, near, request }
import ./client { arrivals, ask, read_reply, times_at, warnings }

const corrected_stations = "{Site.cdmx.json("0.309", "0.543")},{near}"

test "a station's corrections are added to its own times" {
  expect ask(request(corrected_stations))
    == `{"status":"ok","answers":[`
      + `{"status":"ok","name":"CDMX","km":355.756,"p":51.019,"s":88.245,"gap":37.226},`
      + `{"status":"ok","name":"Near","km":5.955,"p":3.598,"s":6.300,"gap":2.702}],"omitted":0}`
}

test "stations at one place each have their own corrections, and a missing one is 0" {
  stations = [
    Site.cdmx.json(p: "-0.25", name: "1"),
    Site.cdmx.json(s: "1.5", name: "2"),
    Site.cdmx.json("-10", "10", name: "3"),
    Site.cdmx.json("0", "0", name: "4"),
  ]
  expect times_at(stations.join(",")) == [
    (50.460, 87.702, 37.242),
    (50.710, 89.202, 38.492),
    (40.710, 97.702, 56.992),
    (50.710, 87.702, 36.992),
  ]
}

test "corrections don't bring a station or a sensor into range" {
  expect ask(request(Site.outside.json("-4", "-1")))
    .contains(`[{"status":"refused","name":"X","reason":"outside_region"}]`)

  sensors = "{c},{Site.too_far.json("-10", "-10")},{b}"
  expect read_reply(drill(sensors, `"needed":1`)).alert == goes_out(8.064, "B", skipped: 1)
}

test "a sensor's correction for the wave that sets it off moves the alert" {
  sensors = "{c},{a},{Site.b.json("0.4", "0.7")}"
  fast = read_reply(drill(sensors, `"needed":2,"delay_s":3`, corrected_stations))
  expect fast.alert == goes_out(11.464, "B") and warnings(fast) == [76.781, -5.164]

  slow = read_reply(drill(sensors, `"needed":2,"delay_s":3,"wave":"s"`, corrected_stations))
  expect slow.alert == goes_out(17.798, "B") and warnings(slow) == [70.447, -11.498]
}

test "the reports are ordered after their corrections and delays" {
  sensors = "{c},{Site.a.json("1", "1.7", delay: "2.5")},{b}"
  expect read_reply(drill(sensors, `"needed":1,"delay_s":3`)).alert == goes_out(11.064, "B")
  expect read_reply(drill(sensors, `"needed":2,"delay_s":3`)).alert == goes_out(11.153, "A")

  tied = "{c},{a},{Site.b.json(p: "-3.411", name: "0")}"
  expect read_reply(drill(tied, `"needed":1`)).alert == goes_out(4.653, "0")
  expect read_reply(drill(tied, `"needed":2`)).alert == goes_out(4.653, "A")
}

test "a station and a sensor with the same name don't share their corrections" {
  corrected = Site.b.json("0.4", "0.7")
  reply = read_reply(drill(stations: corrected))
  expect reply.alert == goes_out(11.064, "B")
  expect arrivals(reply).map(times => (times.p, times.s, times.gap)) == [(8.464, 14.798, 6.334)]
  expect warnings(reply) == [3.734]

  expect ask(drill("{c},{a},{corrected}", stations: b))
    .contains(`"p":8.064,"s":14.098,"gap":6.034,"warning":2.634}`)
}

test "a station's corrections change nothing in a reply but its own times" (
  corrections: Corrections,
  wave: Wave,
) {
  options = "\"needed\":2,\"wave\":\"{wave.name}\""
  plain = read_reply(drill(options: options, stations: "{c},{a},{b}"))
  station = Site.b.json("{corrections.p}", "{corrections.s}")
  reply = read_reply(drill(options: options, stations: "{c},{a},{station}"))
  expect Reply { ..reply, answers: plain.answers } == plain
  expect reply.answers[..2] == plain.answers[..2] and arrivals(reply)[2].km == arrivals(plain)[2].km
}

// A station, and a sensor that's like it but for the delay.
data Twin { site: SiteInRange, corrections: Corrections, delay: Delay }
type Twins = List<Twin> where it.size <= 6

fn Twin.json(self, name: Str, delay: Str? = none) -> Text {
  @site.json("{@corrections.p}", "{@corrections.s}", delay, name)
}

test "each sensor reports at the time that's shown for a station like it, plus its delay" (
  twins: Twins,
  wave: Wave,
) {
  stations = List.filled_by(twins.size, i => twins[i].json("{i}")).join(",")
  sensors =
    List.filled_by(twins.size, i => twins[i].json("{i}", "{twins[i].delay.seconds}")).join(",")
  shown = times_at(stations).map(((p, s, _)) => if wave is :p { p } else { s })
  sums = twins.map(twin => twin.site.plain_sum(wave, twin.corrections))
  reports = List.filled_by(twins.size, i => (shown[i] + twins[i].delay.seconds, i)).sorted()
  raised = List.filled_by(twins.size, i => shown[i] - sums[i]).count(by => by > 0)
  for earlier, (time, i) in reports {
    options = "\"needed\":{earlier + 1},\"wave\":\"{wave.name}\""
    expect read_reply(drill(sensors, options, stations: "")).alert
      == goes_out(time, "{i}", raised: raised)
  }
}
