// Checks the built server, for what a simulation can't show: real sockets, the largest datagram and
// exit codes. It's run in an empty folder, with the program's path in PROGRAM and a free port in
// PORT.
import exec
import io
import json
import net
import settings
import tasks

const example_model: [u8] = embed "../models/example.json"
const largest_datagram = 65_507

fn start_server(port: net.Port) -> exec.Child {
  program = Env.get("PROGRAM") else panic("PROGRAM isn't set")
  command = exec.any_program(program, ["--listen", "127.0.0.1:{port}", "--model", "model.json"])
  :started(server) = exec.start(command, exec.Start { output: :pipe, error: :inherit })
    else panic("the server didn't start")
  server
}

fn connect(port: net.Port) -> net.Socket {
  :ok(socket) = Udp.connect("127.0.0.1", port) else panic("there's no socket")
  socket
}

fn places(count: Int) -> Text {
  List.filled_by(count, i => "\{\"name\":\"{i}\",\"lat\":19,\"lon\":-99}").join(",")
}

fn request(id: Str, station_count: Int) -> Text {
  source = `{"lat":16,"lon":-98,"depth_km":20}`
  "\{\"id\":\"{id}\",\"source\":{source},\"stations\":[{places(station_count)}]}"
}

fn send(socket: net.Socket, datagram: Str) {
  if Udp.write(socket, datagram) is not :sent { panic("a request wasn't sent") }
}

fn receive_reply(socket: net.Socket) -> json.Doc {
  var bytes = List<u8>()
  received = tasks.limit_waits(20s, () => Udp.receive(socket, edit bytes, largest_datagram))
  if received is not :ok(_, _) { panic("no reply came") }
  if bytes.size > 1232 { panic("the reply is too large") }
  json.parse(bytes)
}

fn check_reply(socket: net.Socket, id: Str, station_count: Int) {
  check_answers(receive_reply(socket), id, station_count)
}

fn check_answers(reply: json.Doc, id: Str, station_count: Int) {
  if reply.at("id").text() != id { panic("the reply is for another request") }
  answered = reply.at("answers").items().count()
  if answered + reply.at("omitted").int() != station_count { panic("a station is unaccounted for") }
  if reply.at("answers").item(0).at("gap").float() <= 0.0 { panic("the gap is wrong") }
}

// These rest on the real stack and the real network, which tells the server about a closed port.
fn check_outlasts_strangers(port: net.Port) {
  client = connect(port)
  nested = request("nested", 0).replace("[]", "[".repeat(32_000) + "]".repeat(32_000))
  datagrams: List<Text> = ["", nested, nested.first_bytes(32_000), request("gone", 3)]
  for datagram in datagrams {
    stranger = connect(port)
    send(stranger, datagram)
    Udp.close(stranger)
    send(client, request("after", 3))
    check_reply(client, "after", 3)
  }
}

fn check_refuses_to_start(port: net.Port) {
  server = start_server(port)
  if Exec.stream(server, :output)?.next() is not none { panic("the server started") }
  if Exec.wait(server) is not :exited(2) { panic("the exit code is wrong") }
}

// The costliest ground for `request`: each layer under the source carries a head wave to each
// station.
fn fine_model(layer_count: Int) -> Text {
  model_of(List.filled_by(layer_count, i => {
    if i == 0 { return layer(0.0, 2.0) }
    layer(20.0 + F64(i) / 100_000.0, 5.0 + 3.0 * F64(i) / F64(layer_count))
  }))
}

// These layers' heights are subnormal floats, which many processors take much longer over.
pub fn thinnest_model() -> Text {
  model_of(List.filled_by(2000, i => layer(F64(i) * 1e-312, 5.0 + F64(i) / 1000.0)))
}

fn layer(top_km: F64, speed: F64) -> Text {
  "\{\"top_km\":{top_km},\"p_km_s\":{speed},\"s_km_s\":{speed / 2.0}}"
}

fn model_of(layers: [Text]) -> Text {
  `{"region":{"south":14,"north":22,"west":-106,"east":-92},`
    + `"max_depth_km":150,"max_distance_km":600,"layers":[`
    + layers.join(",")
    + "]}"
}

// A model may be refused at the start, but a server that starts has to answer. Returns whether it
// started.
fn check_answers_if_started(port: net.Port, layer_count: Int) -> Bool {
  io.save("model.json", fine_model(layer_count))
  server = start_server(port)
  if Exec.stream(server, :output)?.next() is none {
    if Exec.wait(server) is not :exited(2) { panic("the exit code is wrong") }
    return false
  }

  client = connect(port)
  send(client, request("fine", 20))
  check_reply(client, "fine", 20)
  check_stops(server)
  true
}

fn check_ever_finer_models(port: net.Port) {
  var layer_count = 125
  while check_answers_if_started(port, layer_count) { layer_count *= 2 }
  if layer_count <= 2000 { panic("a model that can be served was refused") }
}

// Sends 500 sensors, with as many stations as the largest datagram then holds. They're all at one
// place, so the alert goes out as the fast wave gets there, and the warning is the gap.
fn check_largest_drill(port: net.Port, model: [u8]) {
  io.save("model.json", model)
  server = start_server(port)
  if Exec.stream(server, :output)?.next() is none { panic("the server didn't start") }

  client = connect(port)
  for depth_km in [0, 20, 150] {
    drill = request("drill", 1370)
      .replace(`"depth_km":20`, "\"depth_km\":{depth_km}")
      .replace("]}", "],\"alert\":\{\"sensors\":[{places(500)}],\"needed\":500}}")
    send(client, drill + " ".repeat(largest_datagram - drill.size))
    reply = receive_reply(client)
    check_answers(reply, "drill", 1370)
    if reply.at("alert").at("sensor").text() != "99" { panic("the wrong sensor set off the alert") }
    for answer in reply.at("answers").items() {
      if answer.at("warning").float() != answer.at("gap").float() { panic("a warning is wrong") }
    }
  }

  check_stops(server)
}

// With these corrections both waves are timed at each of the 500 sensors. The stations have the
// same ones, so the slow wave gets to them just as the alert goes out.
pub fn check_largest_corrected_drill(port: net.Port, model: [u8], depth_km: Int) {
  io.save("model.json", model)
  server = start_server(port)
  if Exec.stream(server, :output)?.next() is none { panic("the server didn't start") }

  drill = request("drill", 705)
    .replace(`"depth_km":20`, "\"depth_km\":{depth_km}")
    .replace("]}", `],"alert":{"needed":500,"wave":"s","sensors":[` + places(500) + "]}}")
    .replace("-99}", `-99,"s_correction_s":-9}`)
  client = connect(port)
  send(client, drill + " ".repeat(largest_datagram - drill.size))
  reply = receive_reply(client)
  check_answers(reply, "drill", 705)
  for answer in reply.at("answers").items() {
    if answer.at("warning").float() != 0.0 { panic("a warning is wrong") }
  }

  check_stops(server)
}

// Each slip is at the far end of the largest datagram, or else in every place that it has.
fn check_largest_slips(port: net.Port) {
  io.save("model.json", example_model)
  server = start_server(port)
  if Exec.stream(server, :output)?.next() is none { panic("the server didn't start") }

  // The source is right under the places, so their corrections would put the fast wave before 0.
  misplaced = `{"name":"last","lat":19,"lon":99}`
  drill = request("drill", 705)
    .replace(`"lat":16,"lon":-98`, `"lat":19,"lon":-99`)
    .replace("]}", `],"alert":{"needed":499,"sensors":[` + "{places(499)},{misplaced}]}}")
    .replace("-99}", `-99,"p_correction_s":-9}`)
  client = connect(port)
  reply = ask_at_full_size(client, drill)
  check_answers(reply, "drill", 705)
  if reply.at("alert").at("raised").int() != 499 { panic("the raised sensors are miscounted") }
  if reply.at("alert").at("first_outside").int() != 499 { panic("the wrong sensor is blamed") }
  for answer in reply.at("answers").items() {
    if not answer.at("raised").bool() { panic("a raised time isn't marked") }
  }

  repeat = ask_at_full_size(client, drill.replace(`"last"`, `"498"`))
  if repeat.at("list").text() != "sensors" { panic("the wrong list is blamed") }
  if repeat.at("name").text() != "498" { panic("the wrong name is blamed") }

  if ask_at_full_size(client, "'STATIONS'").at("status").text() != "invalid" {
    panic("a mistaken request isn't invalid")
  }

  check_stops(server)
}

fn ask_at_full_size(client: net.Socket, datagram: Str) -> json.Doc {
  send(client, " ".repeat(largest_datagram - datagram.size) + datagram)
  receive_reply(client)
}

fn check_stops(server: exec.Child) {
  if exec.stop(server, :term, 10s) is not :exited(0) { panic("the server didn't stop cleanly") }
}

fn main() {
  port = settings.port("PORT") else panic("PORT isn't set")
  check_refuses_to_start(port)  // There's no model yet.
  io.save("model.json", "\{}")
  check_refuses_to_start(port)

  io.save("model.json", example_model)
  server = start_server(port)
  if Exec.stream(server, :output)?.next() is none { panic("the server didn't start") }
  check_refuses_to_start(port)  // The port is taken.

  clients = List.filled_by(100, _ => connect(port))
  for i, client in clients { send(client, request("{i}", 3)) }
  for i, client in clients { check_reply(client, "{i}", 3) }

  check_outlasts_strangers(port)

  crowded = request("largest", 1870)
  send(clients[0], crowded + " ".repeat(largest_datagram - crowded.size))
  check_reply(clients[0], "largest", 1870)
  check_stops(server)

  check_ever_finer_models(port)

  check_largest_drill(port, example_model)
  check_largest_drill(port, fine_model(2000))
  check_largest_drill(port, thinnest_model())

  check_largest_corrected_drill(port, example_model, depth_km: 20)
  check_largest_corrected_drill(port, fine_model(2000), depth_km: 150)
  check_largest_corrected_drill(port, thinnest_model(), depth_km: 0)  // slow/ has a deep source.

  check_largest_slips(port)
}
