// Checks the built server, for what a simulation can't show: real sockets, the largest datagram and
// exit codes. It's run in an empty folder, with the program's path in PROGRAM and a free port in
// PORT.
import exec
import io
import json { Json }
import net
import settings
import tasks

const example_model: [u8] = embed "../models/example.json"

// These limits are README.md's.
const largest_datagram = 65_507
const most_sensors = 500
const most_layers = 2000

// The numbers are whole, so that a datagram holds as many places as it can.
data Source { lat: Int = 16, lon: Int = -98, depth_km: Int = 20 }

data Place is Json {
  name: Text = "",
  lat: Int = 19,
  lon: Int = -99,
  p_correction_s: Int? = none,
  s_correction_s: Int? = none,
}

data Alert { sensors: List<Place>, needed: Int, wave: Text? = none }

data Request is Json {
  id: Text,
  source: Source = Source {},
  stations: List<Place> = [],
  alert: Alert? = none,
}

// Returns that many copies of the place, whose names count up from "0".
fn Place.numbered(self, count: Int) -> List<Place> {
  List.filled_by(count, i => Place { ..self, name: "{i}" })
}

fn small_request(id: Str) -> Request { Request { id, stations: Place {}.numbered(3) } }

// Returns the request with as many stations at this place as the largest datagram holds.
fn Request.filled_with(self, place: Place) -> Request {
  var stations = List<Place>(), size = json.encode(self).size
  loop {
    station = Place { ..place, name: "{stations.size}" }
    size += json.encode(station).size + if stations.is_empty() { 0 } else { ",".size }
    if size > largest_datagram { return Request { ..self, stations } }
    stations.push(station)
  }
}

// The costliest ground for the usual source: each layer under it carries a head wave to each place.
fn fine_model(layer_count: Int) -> Text {
  model_of(List.filled_by(layer_count, i => {
    if i == 0 { return layer(0.0, 2.0) }
    layer(20.0 + F64(i) / 100_000.0, 5.0 + 3.0 * F64(i) / F64(layer_count))
  }))
}

// These layers' heights are subnormal floats, which many processors take much longer over.
pub fn thinnest_model() -> Text {
  model_of(List.filled_by(most_layers, i => layer(F64(i) * 1e-312, 5.0 + F64(i) / 1000.0)))
}

fn layer(top_km: F64, speed: F64) -> Text {
  "\{\"top_km\":{top_km},\"p_km_s\":{speed},\"s_km_s\":{speed / 2.0}}"
}

fn model_of(layers: [Text]) -> Text {
  `{"region":{"south":14,"north":22,"west":-106,"east":-92},`
    + `"max_depth_km":150,"max_distance_km":600,"layers":[`
    + layers.join(",")
    + "]}"
}

// Returns none if the server refuses to start, which has to be with an exit code of 2.
fn try_to_start(port: net.Port) -> exec.Child? {
  program = Env.get("PROGRAM") else panic("PROGRAM isn't set")
  command = exec.any_program(program, ["--listen", "127.0.0.1:{port}", "--model", "model.json"])
  :started(server) = exec.start(command, exec.Start { output: :pipe, error: :inherit })
    else panic("the program didn't run")

  // It prints a line once it's listening.
  if Exec.stream(server, :output)?.next() is not none { return server }
  if Exec.wait(server) is not :exited(2) { panic("the exit code is wrong") }
  none
}

// Runs the check with a client of a server that has this model, and then stops the server. Returns
// false if the server refused to start.
fn try_with_server<E>(port: net.Port, model: [u8], check: fn(net.Socket) fails E) -> Bool {
  io.save("model.json", model)
  server = try_to_start(port) else return false
  check(connect(port))
  if exec.stop(server, :term, 10s) is not :exited(0) { panic("the server didn't stop cleanly") }
  true
}

fn with_server<E>(port: net.Port, model: [u8], check: fn(net.Socket) fails E) {
  if not try_with_server(port, model, check) { panic("the server didn't start") }
}

fn connect(port: net.Port) -> net.Socket {
  :ok(socket) = Udp.connect("127.0.0.1", port) else panic("there's no socket")
  socket
}

fn send(client: net.Socket, datagram: Str) {
  if Udp.write(client, datagram) is not :sent { panic("a request wasn't sent") }
}

// The padding comes first, so that a server that lost a datagram's end couldn't read it.
fn send_at_full_size(client: net.Socket, datagram: Str) {
  send(client, datagram.pad_start(largest_datagram))
}

fn receive_reply(client: net.Socket) -> json.Doc {
  var bytes = List<u8>()
  received = tasks.limit_waits(20s, () => Udp.receive(client, edit bytes, largest_datagram))
  if received is not :ok(_, _) { panic("no reply came") }
  if bytes.size > 1232 { panic("the reply is too large") }
  json.parse(bytes)
}

fn check_answers(reply: json.Doc, request: Request) {
  if reply.at("id").text() != request.id { panic("the reply is for another request") }
  counted = reply.at("answers").items().count() + reply.at("omitted").int()
  if counted != request.stations.size { panic("a station is unaccounted for") }
  if reply.at("answers").item(0).at("gap").float() <= 0.0 { panic("the gap is wrong") }
}

fn check_is_answered(client: net.Socket, request: Request) {
  send(client, json.encode(request))
  check_answers(receive_reply(client), request)
}

// Sends the request in the largest datagram, and returns the reply, which has to have answers.
fn ask_at_full_size(client: net.Socket, request: Request) -> json.Doc {
  send_at_full_size(client, json.encode(request))
  reply = receive_reply(client)
  check_answers(reply, request)
  reply
}

fn check_refuses_to_start(port: net.Port) {
  server = try_to_start(port) else return
  _ = take server  // This kills it.
  panic("the server started")
}

fn check_many_clients(port: net.Port) {
  clients = List.filled_by(100, _ => connect(port))
  for i, client in clients { send(client, json.encode(small_request("{i}"))) }
  for i, client in clients { check_answers(receive_reply(client), small_request("{i}")) }
}

// These rest on the real stack and the real network, which tells the server about a closed port.
fn check_outlasts_strangers(port: net.Port, client: net.Socket) {
  depth = 32_000  // This nearly fills a datagram.
  nested =
    json.encode(Request { id: "nested" }).replace("[]", "[".repeat(depth) + "]".repeat(depth))
  datagrams: List<Text> = [
    "",
    nested,
    nested.first_bytes(depth),
    json.encode(small_request("gone")),
  ]
  for datagram in datagrams {
    stranger = connect(port)
    send(stranger, datagram)
    Udp.close(stranger)
    check_is_answered(client, small_request("after"))
  }
}

// A model may be refused at the start, but a server that starts has to answer.
fn check_ever_finer_models(port: net.Port) {
  request = Request { id: "fine", stations: Place {}.numbered(20) }  // These overfill a reply.
  var layer_count = most_layers / 16
  while try_with_server(
    port,
    fine_model(layer_count),
    client => check_is_answered(client, request),
  ) {
    layer_count *= 2
  }

  if layer_count <= most_layers { panic("a model that can be served was refused") }
}

// The largest request whose sensors and stations are all like this place. It needs every sensor.
fn largest_drill(source: Source, place: Place, wave: Text? = none) -> Request {
  alert = Alert { sensors: place.numbered(most_sensors), needed: most_sensors, wave }
  Request { id: "drill", source, alert }.filled_with(place)
}

// The alert goes out as the fast wave gets to the one place, so each warning is the gap.
fn check_largest_drill(port: net.Port, model: [u8]) {
  with_server(port, model, client => {
    for depth_km in [0, 20, 150] {
      reply = ask_at_full_size(client, largest_drill(Source { depth_km }, Place {}))

      // The reports all tie, so they're ordered by name, and as text "99" comes after "499".
      if reply.at("alert").at("sensor").text() != "99" { panic("the wrong sensor set it off") }
      for answer in reply.at("answers").items() {
        if answer.at("warning").float() != answer.at("gap").float() { panic("a warning is wrong") }
      }
    }
  })
}

// With this correction both waves are timed at each sensor. The stations have it too, so the slow
// wave gets to them just as the alert goes out.
pub fn check_largest_corrected_drill(port: net.Port, model: [u8], depth_km: Int) {
  drill = largest_drill(Source { depth_km }, Place { s_correction_s: -9 }, wave: "s")
  with_server(port, model, client => {
    for answer in ask_at_full_size(client, drill).at("answers").items() {
      if answer.at("warning").float() != 0.0 { panic("a warning is wrong") }
    }
  })
}

// Each slip is at the far end of the largest datagram, or else in every place that it has.
fn check_largest_slips(client: net.Socket) {
  // The source is right under this place, so its correction would put the fast wave before 0.
  early = Place { p_correction_s: -9 }
  last = most_sensors - 1
  alert = Alert { sensors: early.numbered(last) + [Place { name: "last", lon: 99 }], needed: last }
  source = Source { lat: early.lat, lon: early.lon }
  reply = ask_at_full_size(client, Request { id: "drill", source, alert }.filled_with(early))
  if reply.at("alert").at("raised").int() != last { panic("the raised sensors are miscounted") }
  if reply.at("alert").at("first_outside").int() != last { panic("the wrong sensor is blamed") }
  for answer in reply.at("answers").items() {
    if not answer.at("raised").bool() { panic("a raised time isn't marked") }
  }

  var repeated = alert
  repeated.sensors[last].name = "{last - 1}"
  drill = Request { id: "drill", source, alert: repeated }.filled_with(early)
  send_at_full_size(client, json.encode(drill))
  repeat = receive_reply(client)
  if repeat.at("list").text() != "sensors" { panic("the wrong list is blamed") }
  if repeat.at("name").text() != "{last - 1}" { panic("the wrong name is blamed") }

  send_at_full_size(client, "'STATIONS'")
  if receive_reply(client).at("status").text() != "invalid" {
    panic("a mistaken request isn't invalid")
  }
}

fn main() {
  port = settings.port("PORT") else panic("PORT isn't set")
  check_refuses_to_start(port)  // There's no model yet.
  io.save("model.json", "\{}")
  check_refuses_to_start(port)

  with_server(port, example_model, client => {
    check_refuses_to_start(port)  // The port is taken.
    check_many_clients(port)
    check_outlasts_strangers(port, client)
    _ = ask_at_full_size(client, Request { id: "largest" }.filled_with(Place {}))
    check_largest_slips(client)
  })

  check_ever_finer_models(port)

  check_largest_drill(port, example_model)
  check_largest_drill(port, fine_model(most_layers))
  check_largest_drill(port, thinnest_model())

  check_largest_corrected_drill(port, example_model, depth_km: 20)
  check_largest_corrected_drill(port, fine_model(most_layers), depth_km: 150)
  check_largest_corrected_drill(port, thinnest_model(), depth_km: 0)  // slow/ has a deep source.
}
