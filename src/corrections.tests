// Requests with corrections, as a client writes them, and the replies that the example model gives.
import json
import ./lookup
import ./protocol { Alert, Arrivals, Broadcast, Complaint, DelaySeconds, Name, Reply }
import ./rays { Wave }
import ./samples

const source = `{"lat":16.35,"lon":-98.22,"depth_km":20}`

// The times are the model's own.
table Site | label: Str | place: Str                 | p: Seconds | s: Seconds {
  cdmx     | "CDMX"     | `"lat":19.43,"lon":-99.13` | 50.710     | 87.702
  near     | "Near"     | `"lat":16.4,"lon":-98.2`   | 3.598      | 6.300
  a        | "A"        | `"lat":16.34,"lon":-98.05` | 4.653      | 8.145
  b        | "B"        | `"lat":16.69,"lon":-98.41` | 8.064      | 14.098
  c        | "C"        | `"lat":16.6,"lon":-99`     | 14.818     | 25.833
}

// Writes a station or a sensor. Each of the other arguments is a field's JSON.
fn Site.json(self, p: Str? = none, s: Str? = none, name: Str? = none) -> Text {
  var fields = "\"name\":\"{name else @label}\",{@place}"
  if p is some(value) { fields.add(",\"p_correction_s\":{value}") }
  if s is some(value) { fields.add(",\"s_correction_s\":{value}") }
  "\{{fields}}"
}

const corrected_stations = "{Site.cdmx.json("0.309", "0.543")},{Site.near.json()}"

fn request(stations: Str, more_fields: Str = "") -> Text {
  "\{\"source\":{source},\"stations\":[{stations}]{more_fields}}"
}

fn ask(datagram: Str) -> Text {
  reply = lookup.respond(samples.example_model(), datagram) else panic("a request gets a reply")
  expect reply.size <= min(1232, 3 * datagram.size)
  reply
}

fn reply_to(datagram: Str) -> Reply { json.decode_strict<Reply>(ask(datagram)) }

fn arrivals(reply: Reply) -> List<Arrivals> {
  reply.answers.map(answer => {
    :ok(times) = answer.outcome.value else panic("the station is in range")
    times
  })
}

// Returns each station's `p`, `s` and `gap`.
fn times_at(stations: Str) -> List<(Seconds, Seconds, Seconds)> {
  arrivals(reply_to(request(stations))).map(times => (times.p, times.s, times.gap))
}

test "a station's corrections are added to its own times, and a null alert changes nothing" {
  expect ask(request(corrected_stations, each("", `,"alert":null`)))
    == `{"status":"ok","answers":[`
      + `{"status":"ok","name":"CDMX","km":355.756,"p":51.019,"s":88.245,"gap":37.226},`
      + `{"status":"ok","name":"Near","km":5.955,"p":3.598,"s":6.300,"gap":2.702}],"omitted":0}`
}

test "stations at one place each have their own corrections, and a missing one is 0" {
  stations = [
    Site.cdmx.json(p: "-0.25", name: "1"),
    Site.cdmx.json(s: "1.5", name: "2"),
    Site.cdmx.json("-10", "10", name: "3"),
    Site.cdmx.json("0", "0", name: "4"),
  ]
  expect times_at(stations.join(",")) == [
    (50.460, 87.702, 37.242),
    (50.710, 89.202, 38.492),
    (40.710, 97.702, 56.992),
    (50.710, 87.702, 36.992),
  ]
}

test "a time that would be below 0 is 0" {
  expect times_at(Site.near.json("-4", "-1")) == [(0, 5.300, 5.300)]
  expect times_at(Site.near.json("-3.597", "-1")) == [(0.001, 5.300, 5.299)]

  (p, s) = (each("-10", "-3.598"), each("-10", "-6.3"))
  mark = if p == "-10" or s == "-10" { `,"raised":true` } else { "" }
  expect ask(request(Site.near.json(p, s))).contains(`"p":0.000,"s":0.000,"gap":0.000` + "{mark}}")
}

test "corrections don't bring a station into range" {
  outside = Site.near.json("-4", "-1").replace(Site.near.place, `"lat":32.51,"lon":-117.04`)
  expect ask(request(outside))
    .contains(`[{"status":"refused","name":"Near","reason":"outside_region"}]`)
}

test "a slow wave that its corrections would put first comes with the fast one" {
  expect times_at(Site.near.json(p: "2.701")) == [(6.299, 6.300, 0.001)]
  expect times_at(Site.near.json(p: "2.702")) == [(6.300, 6.300, 0)]
  expect times_at(Site.near.json(p: "2.703")) == [(6.301, 6.301, 0)]
  expect times_at(Site.near.json(p: "4")) == [(7.598, 7.598, 0)]
  expect times_at(Site.near.json(s: "-10")) == [(3.598, 3.598, 0)]
}

test "whatever the corrections, they're added exactly unless that would break the times' order" (
  site: Site,
  corrections: Corrections,
) {
  reply = reply_to(request(site.json("{corrections.p}", "{corrections.s}")))
  [Arrivals { p, s, gap, raised, .. }] = arrivals(reply) else panic("the station is answered")
  expect 0 <= p <= s and gap == s - p

  (sum_p, sum_s) = (site.p + corrections.p, site.s + corrections.s)
  expect p == if sum_p < 0 { 0 } else { sum_p }
  expect s == if sum_s < p { p } else { sum_s }
  expect raised == ((p, s) != (sum_p, sum_s))
}

fn drill(sensors: Str, options: Str, stations: Str = corrected_stations) -> Text {
  request(stations, ",\"alert\":\{\"sensors\":[{sensors}],{options}}")
}

fn around(a: Str = Site.a.json(), b: Str = Site.b.json()) -> Text { "{Site.c.json()},{a},{b}" }

fn delayed(sensor: Str, delay: DelaySeconds) -> Text {
  "{sensor.trim_suffix("}")},\"delay_s\":{delay}}"
}

fn goes_out(at: Seconds, sensor: Name, skipped: Size = 0, raised: Size = 0) -> Alert {
  :ok(Broadcast { at, sensor, skipped, raised })
}

fn warnings(reply: Reply) -> List<Seconds?> { arrivals(reply).map(times => times.warning) }

test "a sensor's correction for the wave that sets it off moves the alert" {
  sensors = around(b: Site.b.json("0.4", "0.7"))
  fast = reply_to(drill(sensors, `"needed":2,"delay_s":3`))
  expect fast.alert == goes_out(11.464, "B") and warnings(fast) == [76.781, -5.164]

  slow = reply_to(drill(sensors, `"needed":2,"delay_s":3,"wave":"s"`))
  expect slow.alert == goes_out(17.798, "B") and warnings(slow) == [70.447, -11.498]
}

test "the reports are ordered after their corrections and delays" {
  sensors = around(a: delayed(Site.a.json("1", "1.7"), 2.5))
  expect reply_to(drill(sensors, `"needed":1,"delay_s":3`)).alert == goes_out(11.064, "B")
  expect reply_to(drill(sensors, `"needed":2,"delay_s":3`)).alert == goes_out(11.153, "A")

  tied = around(b: Site.b.json(p: "-3.411", name: "0"))
  expect reply_to(drill(tied, `"needed":1`)).alert == goes_out(4.653, "0")
  expect reply_to(drill(tied, `"needed":2`)).alert == goes_out(4.653, "A")
}

test "a sensor's time is raised to 0 before its delay is added" {
  sensors = around(a: delayed(Site.a.json(p: "-5"), 2))
  expect reply_to(drill(sensors, `"needed":1,"delay_s":3`)).alert == goes_out(5, "A", raised: 1)
}

test "a sensor's slow wave is held back to its fast one, and the other sensors' aren't" {
  sensors = around(a: Site.a.json(p: "4"))
  expect reply_to(drill(sensors, `"needed":1,"wave":"s"`)).alert == goes_out(8.653, "A", raised: 1)
  expect reply_to(drill(sensors, `"needed":2,"wave":"s"`)).alert == goes_out(14.098, "B", raised: 1)
}

test "corrections don't bring a sensor into range" {
  too_far = Site.a.json("-10", "-10").replace(Site.a.place, `"lat":21,"lon":-105`)
  expect reply_to(drill(around(a: too_far), `"needed":1`)).alert == goes_out(8.064, "B", skipped: 1)
}

test "a station and a sensor with the same name don't share their corrections" {
  (options, corrected) = (`"needed":2,"delay_s":3`, Site.b.json("0.4", "0.7"))
  reply = reply_to(drill(around(), options, corrected))
  expect reply.alert == goes_out(11.064, "B")
  expect arrivals(reply).map(times => (times.p, times.s, times.gap)) == [(8.464, 14.798, 6.334)]
  expect warnings(reply) == [3.734]

  expect ask(drill(around(b: corrected), options, Site.b.json()))
    .contains(`"p":8.064,"s":14.098,"gap":6.034,"warning":2.634}`)
}

test "a station's corrections change nothing in a reply but its own times" (
  corrections: Corrections,
  wave: Wave,
) {
  options = "\"needed\":2,\"wave\":\"{wave.name}\""
  plain = reply_to(drill(around(), options, around()))
  station = Site.b.json("{corrections.p}", "{corrections.s}")
  reply = reply_to(drill(around(), options, around(b: station)))
  expect Reply { ..reply, answers: plain.answers } == plain
  expect reply.answers[..2] == plain.answers[..2] and arrivals(reply)[2].km == arrivals(plain)[2].km
}

data Twin { site: Site, corrections: Corrections, delay: DelaySeconds }
type Twins = List<Twin> where it.size <= 6

fn Twin.plain_sum(self, wave: Wave) -> Seconds {
  if wave is :p { @site.p + @corrections.p } else { @site.s + @corrections.s }
}

test "each sensor reports at the time that's shown for a station like it, plus its delay" (
  twins: Twins,
  wave: Wave,
) {
  stations = List.filled_by(twins.size, i => {
    twins[i].site.json("{twins[i].corrections.p}", "{twins[i].corrections.s}", "{i}")
  })

  sensors = List.filled_by(twins.size, i => delayed(stations[i], twins[i].delay)).join(",")
  shown = times_at(stations.join(",")).map(((p, s, _)) => if wave is :p { p } else { s })
  reports = List.filled_by(twins.size, i => (shown[i] + twins[i].delay, i)).sorted()
  raised = List.filled_by(twins.size, i => shown[i] - twins[i].plain_sum(wave)).count(by => by > 0)
  for earlier, (time, i) in reports {
    options = "\"needed\":{earlier + 1},\"wave\":\"{wave.name}\""
    expect reply_to(drill(sensors, options, stations: "")).alert
      == goes_out(time, "{i}", raised: raised)
  }
}
