// Times that corrections would put below 0, or would put out of order, and how a reply marks them.
import ../corrections { Corrections }
import ../protocol { Arrivals }
import ../samples { Site, SiteInRange, b, c, drill, goes_out, near, request }
import ./client { alert_in, arrivals, ask, read_reply, warnings }

// Checks the whole reply for the station Near, with these corrections.
fn expect_times(p: Str?, s: Str?, times: Str) {
  expect ask(request(Site.near.json(p, s)))
    == `{"status":"ok","answers":[{"status":"ok","name":"Near","km":5.955,`
      + times
      + `}],"omitted":0}`
}

test "a time that would be below 0 is 0, and is marked from the first millisecond" {
  expect_times("-3.597", "-1", `"p":0.001,"s":5.300,"gap":5.299`)
  expect_times("-3.598", none, `"p":0.000,"s":6.300,"gap":6.300`)
  expect_times("-3.599", none, `"p":0.000,"s":6.300,"gap":6.300,"raised":true`)
  expect_times("-4", "-1", `"p":0.000,"s":5.300,"gap":5.300,"raised":true`)

  expect_times("-3.598", "-6.3", `"p":0.000,"s":0.000,"gap":0.000`)
  expect_times("-3.598", "-10", `"p":0.000,"s":0.000,"gap":0.000,"raised":true`)
  expect_times("-10", "-6.3", `"p":0.000,"s":0.000,"gap":0.000,"raised":true`)
  expect_times("-10", "-10", `"p":0.000,"s":0.000,"gap":0.000,"raised":true`)
}

test "a slow wave that would be first comes with the fast one, marked from the first millisecond" {
  expect_times("2.701", none, `"p":6.299,"s":6.300,"gap":0.001`)
  expect_times("2.702", none, `"p":6.300,"s":6.300,"gap":0.000`)
  expect_times("2.703", none, `"p":6.301,"s":6.301,"gap":0.000,"raised":true`)
  expect_times("4", none, `"p":7.598,"s":7.598,"gap":0.000,"raised":true`)

  expect_times(none, "-2.702", `"p":3.598,"s":3.598,"gap":0.000`)
  expect_times(none, "-2.703", `"p":3.598,"s":3.598,"gap":0.000,"raised":true`)
  expect_times(none, "-10", `"p":3.598,"s":3.598,"gap":0.000,"raised":true`)
}

test "whatever the corrections, they're added exactly unless that would break the times' order" (
  site: SiteInRange,
  corrections: Corrections,
) {
  reply = read_reply(request(site.json("{corrections.p}", "{corrections.s}")))
  [Arrivals { p, s, gap, raised, .. }] = arrivals(reply) else panic("the station is answered")
  expect 0 <= p <= s and gap == s - p

  (sum_p, sum_s) = (site.plain_sum(:p, corrections), site.plain_sum(:s, corrections))
  expect p == if sum_p < 0 { 0 } else { sum_p }
  expect s == if sum_s < p { p } else { sum_s }
  expect raised == ((p, s) != (sum_p, sum_s))
}

test "a warning that comes from a raised time is marked" {
  expect ask(drill(Site.a.json(delay: "2"), `"needed":1`, Site.near.json(p: "4")))
    == `{"status":"ok","alert":{"status":"ok","at":6.653,"sensor":"A","skipped":0},"answers":[`
      + `{"status":"ok","name":"Near","km":5.955,"p":7.598,"s":7.598,"gap":0.000,"raised":true,`
      + `"warning":0.945}],"omitted":0}`
}

test "a sensor's time is raised to 0 before its delay is added" {
  sensors = "{c},{Site.a.json(p: "-5", delay: "2")},{b}"
  expect read_reply(drill(sensors, `"needed":1,"delay_s":3`)).alert == goes_out(5, "A", raised: 1)
}

test "a sensor's slow wave is held back to its fast one, and the other sensors' aren't" {
  sensors = "{c},{Site.a.json(p: "4")},{b}"
  expect alert_in(drill(sensors, `"needed":1,"wave":"s"`))
    == `{"status":"ok","at":8.653,"sensor":"A","skipped":0,"raised":1}`
  expect alert_in(drill(sensors, `"needed":2,"wave":"s"`))
    == `{"status":"ok","at":14.098,"sensor":"B","skipped":0,"raised":1}`
  expect alert_in(drill(sensors, `"needed":1,"wave":"p"`))
    == `{"status":"ok","at":8.064,"sensor":"B","skipped":0}`
}

test "a sensor's S correction can raise its time, to the fast wave's or to 0" {
  options = `"needed":1,"wave":"s"`
  to_fast = drill("{Site.a.json(s: "-4", delay: "1")},{b}", options, near)
  expect alert_in(to_fast) == `{"status":"ok","at":5.653,"sensor":"A","skipped":0,"raised":1}`
  expect warnings(read_reply(to_fast)) == [0.647]

  to_zero = read_reply(drill("{Site.a.json("-5", "-9", delay: "1")},{b}", options, near))
  expect to_zero.alert == goes_out(1, "A", raised: 1) and warnings(to_zero) == [5.300]
}

test "an alert counts the sensors whose time for its wave was raised, whichever set it off" {
  early = "{c},{Site.a.json(p: "-5")},{b}"
  expect alert_in(drill(early, `"needed":1`))
    == `{"status":"ok","at":0.000,"sensor":"A","skipped":0,"raised":1}`
  expect alert_in(drill(early, `"needed":2`))
    == `{"status":"ok","at":8.064,"sensor":"B","skipped":0,"raised":1}`
  expect alert_in(drill(early, `"needed":4`)) == `{"status":"too_few","skipped":0}`
  expect alert_in(drill(early, `"needed":1,"wave":"s"`))
    == `{"status":"ok","at":8.145,"sensor":"A","skipped":0}`

  two_early = "{c},{Site.a.json(p: "-5")},{Site.b.json(p: "-9")}"
  expect alert_in(drill(two_early, `"needed":3`))
    == `{"status":"ok","at":14.818,"sensor":"C","skipped":0,"raised":2}`
}
