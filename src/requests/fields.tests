// Which fields a request may have, and which values they may take.
import json
import ../protocol { Complaint }
import ../rays { Seconds }
import ../samples { Site, a, b, c, cdmx, drill, example_source, goes_out, near, request }
import ./client { arrivals, ask, complaint_about, read_reply }

// Checks that one change to a good drill gets a complaint about that field, and returns it.
fn complaint_after(from: Str, to: Str, path: Str) -> Text {
  complaint_about(drill(id: "drill").replace(from, to), path)
}

test "a null id is no id, and a null alert is no alert" {
  stations = each(cdmx, Site.cdmx.json("0.309", "0.543"))
  expect ask(`{"id":null,` + request(stations)[1..]) == ask(request(stations))

  id: Str? = each(none, "drill")
  expect ask(request(stations, id, alert: "null")) == ask(request(stations, id))
}

test "a request may have spaces before and after it" {
  expect ask("  {request(cdmx)}  ") == ask(request(cdmx))
}

test "a number or a name that can't be used makes its request invalid, and is named" {
  (from, to, path) = each(
    (`:20`, `:1e999`, "source.depth_km"),
    (`:20`, `:"NaN"`, "source.depth_km"),
    (`:16.34`, `:null`, "stations[0].lat"),
    (`"A"`, `""`, "stations[0].name"),
    (`"A"`, `"\ud83c"`, "stations[0].name"),
  )
  _ = complaint_about(request(a, id: "drill").replace(from, to), path)
}

test "a field that doesn't belong makes its request invalid, and is named" {
  (before, field, path) = each(
    (`"source"`, `"magnitude":7`, "magnitude"),
    (`"depth_km"`, `"p_correction_s":0.3`, "source.p_correction_s"),
    (`"lat":19.43`, `"elevation":2240`, "stations[0].elevation"),
    (`"lat":19.43`, `"height_km":2`, "stations[0].height_km"),
    (`"lat":19.43`, `"delay_s":1`, "stations[0].delay_s"),
    (`"needed"`, `"siren":true`, "alert.siren"),
    (`"needed"`, `"p_correction_s":0.3`, "alert.p_correction_s"),
    (`"lat":16.34`, `"height":2`, "alert.sensors[1].height"),
  )
  _ = complaint_after(before, "{field},{before}", path)
}

test "a complaint about a field that's like an alert suggests one" {
  field = each("alerts", "Alert", "aler")
  expect ask("\{\"{field}\":1,\"source\":{example_source},\"stations\":[]}")
    == json.encode(Complaint {
      id: none,
      error: "\"{field}\": line 1: {field} isn't allowed here. Did you mean alert?",
    })
}

test "a field that's like an alert is the one at fault, even after a good alert or corrections" {
  _ = complaint_about(drill(id: "drill").trim_suffix("}") + `,"alerts":1}`, "alerts")

  corrected = request(Site.cdmx.json("0.309", "0.543"), id: "drill")
  expect complaint_about(corrected.trim_suffix("}") + `,"alerts":{}}`, "alerts")
    .ends_with("Did you mean alert?")
}

test "an alert that can't be read makes its request invalid, and the field is named" {
  flaws: List<(Text, Text, Text)> = [
    (`"needed":2`, `"needed":0`, "needed"),
    (`"needed":2`, `"needed":1.5`, "needed"),
    (`"needed":2`, `"needed":2.0`, "needed"),
    (`"needed":2`, `"needed":501`, "needed"),
    (`"needed":2,`, "", "needed"),
    (`"needed"`, `"wave":"P","needed"`, "wave"),
    (`"needed"`, `"wave":null,"needed"`, "wave"),
    (`"lat":16.34,`, "", "sensors[1].lat"),
    (`"A"`, `""`, "sensors[1].name"),
    (a, Site.a.numbered(499).join(","), "sensors"),
    ("\"sensors\":[{c},{a},{b}],", "", "sensors"),
  ]
  for (from, to, field) in flaws { _ = complaint_after(from, to, "alert.{field}") }
}

test "a delay may be any whole number of milliseconds up to 600 seconds, however it's written" {
  delays: List<(Text, Seconds)> = [
    ("600", 608.064),
    ("0", 8.064),
    ("1e-3", 8.065),
    ("1.00500", 9.069),
    (" 3.0 ", 11.064),
  ]
  for (delay, at) in delays {
    expect read_reply(drill(options: `"needed":2,"delay_s":` + delay)).alert == goes_out(at, "B")
  }
}

test "a sensor's delay may be longer than a correction" {
  expect read_reply(drill(Site.a.json(delay: "11"), `"needed":1`, near)).alert
    == goes_out(15.653, "A")
}

test "any other delay makes its request invalid, and is named" {
  rule = "must be 0 to 600 seconds, with no fraction of a millisecond"
  for delay in ["-1", "600.001", "0.0005", "1e-999", "1e999", `"3"`, "null", "[3]"] {
    expect complaint_after(`"delay_s":3`, `"delay_s":` + delay, "alert.delay_s").ends_with(rule)
    expect complaint_after(a, Site.a.json(delay: delay), "alert.sensors[1].delay_s").ends_with(rule)
  }
}

test "a correction may be any whole number of milliseconds within 10 seconds, however it's written" {
  spellings: List<(Text, Seconds)> = [
    ("10", 60.710),
    ("-1E1", 40.710),
    ("-0", 50.710),
    ("-0.0", 50.710),
    ("-1e-3", 50.709),
    ("1.00500", 51.715),
    (" 0.3 ", 51.010),
  ]
  for (spelling, p) in spellings {
    expect arrivals(read_reply(request(Site.cdmx.json(p: spelling))))[0].p == p
  }
}

test "any other correction makes its request invalid, and is named" {
  rule = "must be -10 to 10 seconds, with no fraction of a millisecond"
  for value in [
    "11",
    "10.001",
    "-10.001",
    "0.0005",
    `"0.3"`,
    "null",
    "-1e-999",
    "1e999",
    "true",
    "[0.3]",
  ] {
    for (place, wave) in [(Site.a.json(p: value), "p"), (Site.a.json(s: value), "s")] {
      expect complaint_about(request(place, id: "drill"), "stations[0].{wave}_correction_s")
        .ends_with(rule)
      expect complaint_after(a, place, "alert.sensors[1].{wave}_correction_s").ends_with(rule)
    }
  }
}
