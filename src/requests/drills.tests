// What a reply shows of the alert, and each station's warning. Which report sets the alert off is
// tested in ../alerts.tests.
import ../samples { Site, b, c, drill, goes_out }
import ./client { ask, read_reply, warnings }

test "the reply says when the alert goes out, and how much warning each station gets" {
  expect ask(drill())
    == `{"status":"ok","alert":{"status":"ok","at":11.064,"sensor":"B","skipped":0},"answers":[`
      + `{"status":"ok","name":"CDMX","km":355.756,"p":50.710,"s":87.702,"gap":36.992,`
      + `"warning":76.638},`
      + `{"status":"ok","name":"Near","km":5.955,"p":3.598,"s":6.300,"gap":2.702,`
      + `"warning":-4.764}],"omitted":0}`
}

test "a warning is shown when it's zero, and keeps its sign when it's just under" {
  expect ask(drill(options: `"needed":1,"delay_s":1.647`)).contains(`"warning":0.000}`)
  expect ask(drill(options: `"needed":1,"delay_s":1.648`)).contains(`"warning":-0.001}`)
}

test "a slow link holds back its sensor's report" {
  reply = read_reply(drill("{c},{Site.a.json(delay: "20")},{b}"))
  expect reply.alert == goes_out(17.818, "C") and warnings(reply) == [69.884, -11.518]
}

test "the slow wave can set the sensors off" {
  reply = read_reply(drill(options: `"needed":2,"wave":"s"`))
  expect reply.alert == goes_out(14.098, "B") and warnings(reply) == [73.604, -7.798]
}
