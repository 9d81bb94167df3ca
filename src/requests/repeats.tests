// Names that are given twice.
import json
import ../protocol { Reply }
import ../samples { Site, a, b, c, cdmx, drill, near, outside, request }
import ./client { arrivals, ask, read_reply, send }

test "a name that's given twice gets no answers, even if the second would have been omitted" {
  stations = Site.a.numbered(each(1, 100)) + [Site.b.json(name: "0")]
  expect read_reply(request(stations.join(","))) == Reply {
    status: :duplicate_names,
    id: none,
    list: :stations,
    name: "0",
    answers: [],
    omitted: stations.size,
  }
}

test "a repeated sensor is named, and it's the first to repeat an earlier one" {
  reply = ask(drill("{a},{b},{b},{a}", stations: near, id: "drill"))
  expect reply
    == `{"status":"duplicate_names","id":"drill","list":"sensors","name":"B","answers":[],`
      + `"omitted":1}`
  expect send(reply) is none
}

test "a repeated station is named ahead of a repeated sensor" {
  reply = ask(drill("{a},{a}", stations: "{cdmx},{near},{cdmx}"))
  expect reply
    == `{"status":"duplicate_names","list":"stations","name":"CDMX","answers":[],"omitted":3}`
  expect send(reply) is none
}

test "a repeated sensor turns its request down, even if it or the source is out of range" {
  twice = drill("{c},{a},{b},{a}")
  expect ask(twice)
    == `{"status":"duplicate_names","list":"sensors","name":"A","answers":[],"omitted":2}`
  expect ask(twice.replace(`:20}`, `:151}`)) == ask(twice)
  expect ask(drill("{outside},{a},{b},{outside}")) == ask(twice).replace(`"A"`, `"X"`)
}

test "a sensor may share a name with a station" {
  expect ask(drill().replace("Near", "A")) == ask(drill()).replace("Near", "A")
}

test "names are compared byte for byte, once they're read" {
  reply = read_reply(request("{cdmx},{Site.near.json(name: "cdmx")}"))
  expect arrivals(reply).map(times => times.p) == [50.710, 3.598]

  expect ask(request("{a},{b.replace(`"B"`, `"\u0041"`)}"))
    == `{"status":"duplicate_names","list":"stations","name":"A","answers":[],"omitted":2}`
}
