// Sends whole requests as a client would, for the tests in this folder.
import json
import ../lookup
import ../model { Model }
import ../protocol { Arrivals, Complaint, Reply }
import ../rays { Seconds }
import ../samples { example_model, request }

// Returns none if there's no reply. Every reply is checked against the limit on its size.
pub fn send(datagram: [u8], model: Model = example_model()) -> Text? {
  reply = try lookup.respond(model, datagram)
  expect reply.size <= min(1232, 3 * datagram.size)
  reply
}

pub fn ask(datagram: [u8], model: Model = example_model()) -> Text {
  send(datagram, model) else panic("a request gets a reply")
}

pub fn read_reply(datagram: [u8], model: Model = example_model()) -> Reply {
  json.decode_strict<Reply>(ask(datagram, model))
}

// Returns the JSON of the reply's alert.
pub fn alert_in(datagram: [u8]) -> Text {
  reply = json.parse(ask(datagram))
  expect not reply.at("answers").json().contains("raised")  // A sensor never marks a station.
  reply.at("alert").json()
}

pub fn arrivals(reply: Reply) -> List<Arrivals> {
  reply.answers.map(answer => {
    :ok(times) = answer.outcome.value else panic("the station is in range")
    times
  })
}

// Asks about these stations, and returns each one's `p`, `s` and `gap`.
pub fn times_at(stations: Str) -> List<(Seconds, Seconds, Seconds)> {
  arrivals(read_reply(request(stations))).map(times => (times.p, times.s, times.gap))
}

pub fn warnings(reply: Reply) -> List<Seconds?> { arrivals(reply).map(times => times.warning) }

// Checks that a request with the id "drill" gets a complaint about that field, under that id.
// Returns what the complaint says.
pub fn complaint_about(datagram: Str, path: Str) -> Text {
  reply = ask(datagram)
  expect reply.starts_with(`{"status":"invalid","id":"drill","error":`)
  error = json.decode_strict<Complaint>(reply).error else panic("there's room to say why")
  expect error.starts_with("\"{path}\": ")
  error
}
