// What a reply says of a source, a station or a sensor that's outside the model's range. The edges
// of the range are tested in ../model.tests.
import ../samples { Site, a, b, c, cdmx, drill, goes_out, near, outside, request, too_far }
import ./client { alert_in, ask, read_reply }

test "a source that's out of range is refused, and its region is judged before its depth" {
  above = request(near).replace(`:20}`, `:-1}`)
  expect ask(above) == `{"status":"refused","reason":"above_surface","answers":[],"omitted":1}`
  expect ask(above.replace("-98.22", "98.22"))
    == `{"status":"refused","reason":"outside_region","answers":[],"omitted":1}`
}

test "a request that's turned down has no alert, and omits only its stations" {
  expect ask(drill().replace(`:20}`, `:151}`))
    == `{"status":"refused","reason":"too_deep","answers":[],"omitted":2}`
}

test "a station that's refused gets no warning" {
  expect ask(drill(stations: "{cdmx},{near},{outside}")).ends_with(
    `"warning":-4.764},{"status":"refused","name":"X","reason":"outside_region"}],"omitted":0}`
  )
}

test "a longitude isn't wrapped" {
  expect ask(request(`{"name":"W","lat":16.6,"lon":261}`))
    .contains(`[{"status":"refused","name":"W","reason":"outside_region"}]`)
}

test "with no station in range, the sensors still set off the alert" {
  expect ask(drill("{Site.a.json(p: "4")},{b}", `"needed":1,"wave":"s"`, "{outside},{too_far}"))
    == `{"status":"ok","alert":{"status":"ok","at":8.653,"sensor":"A","skipped":0,"raised":1},`
      + `"answers":[{"status":"refused","name":"X","reason":"outside_region"},`
      + `{"status":"refused","name":"Y","reason":"too_far"}],"omitted":0}`
}

test "with no sensor in range, the station still gets its times" {
  sensors = "{Site.too_far.json(p: "4")},{outside}"
  expect ask(drill(sensors, `"needed":1,"wave":"s"`, Site.near.json(p: "4")))
    == `{"status":"ok","alert":{"status":"too_few","skipped":2,"first_outside":1},"answers":[`
      + `{"status":"ok","name":"Near","km":5.955,"p":7.598,"s":7.598,"gap":0.000,"raised":true}],`
      + `"omitted":0}`
}

test "with too few reports, the stations still get their times" {
  sensors = "{c},{a},{b},{outside},{too_far}"
  expect read_reply(drill(sensors, `"needed":3`)).alert
    == goes_out(14.818, "C", skipped: 2, first_outside: 3)

  times =
    `"answers":[{"status":"ok","name":"CDMX","km":355.756,"p":50.710,"s":87.702,"gap":36.992},`
      + `{"status":"ok","name":"Near","km":5.955,"p":3.598,"s":6.300,"gap":2.702}],"omitted":0}`
  expect ask(drill(sensors, `"needed":4`))
    == `{"status":"ok","alert":{"status":"too_few","skipped":2,"first_outside":3},` + times
  expect ask(drill("", `"needed":1`))
    == `{"status":"ok","alert":{"status":"too_few","skipped":0},` + times
}

test "a sensor that's only too far from this earthquake isn't pointed to" {
  expect alert_in(drill("{too_far},{c},{a},{b}", `"needed":2`))
    == `{"status":"ok","at":8.064,"sensor":"B","skipped":1}`
}

test "an alert points to the first sensor that's outside the region" {
  misplaced = a.replace("-98.05", "98.05")
  sensors = "{too_far},{c},{misplaced},{b},{outside}"
  expect alert_in(drill(sensors, `"needed":2`))
    == `{"status":"ok","at":14.818,"sensor":"C","skipped":3,"first_outside":2}`
  expect alert_in(drill(sensors, `"needed":3`))
    == `{"status":"too_few","skipped":3,"first_outside":2}`

  early = "{too_far},{c},{misplaced},{Site.b.json(p: "-9")},{Site.outside.json(p: "-10")}"
  expect alert_in(drill(early, `"needed":2`))
    == `{"status":"ok","at":14.818,"sensor":"C","skipped":3,"first_outside":2,"raised":1}`
  expect alert_in(drill("{outside},{a}", `"needed":1`))
    == `{"status":"ok","at":4.653,"sensor":"A","skipped":1,"first_outside":0}`
}
