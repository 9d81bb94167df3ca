// Checks the built server, for what a simulation can't show: real sockets, the largest datagram and
// exit codes. It's run in an empty folder, with the program's path in PROGRAM and a free port in
// PORT.
import exec
import io
import json
import net
import settings
import tasks

const example_model: [u8] = embed "../models/example.json"
const largest_datagram = 65_507

fn start_server(port: net.Port) -> exec.Child {
  program = Env.get("PROGRAM") else panic("PROGRAM isn't set")
  command = exec.any_program(program, ["--listen", "127.0.0.1:{port}", "--model", "model.json"])
  :started(server) = exec.start(command, exec.Start { output: :pipe, error: :inherit })
    else panic("the server didn't start")
  server
}

fn connect(port: net.Port) -> net.Socket {
  :ok(socket) = Udp.connect("127.0.0.1", port) else panic("there's no socket")
  socket
}

fn request(id: Str, station_count: Int) -> Text {
  source = `{"lat":16,"lon":-98,"depth_km":20}`
  stations = List.filled_by(station_count, i => "\{\"name\":\"{i}\",\"lat\":19,\"lon\":-99}")
  "\{\"id\":\"{id}\",\"source\":{source},\"stations\":[{stations.join(",")}]}"
}

fn send(socket: net.Socket, datagram: Str) {
  if Udp.write(socket, datagram) is not :sent { panic("a request wasn't sent") }
}

fn check_reply(socket: net.Socket, id: Str, station_count: Int) {
  var bytes = List<u8>()
  received = tasks.limit_waits(20s, () => Udp.receive(socket, edit bytes, largest_datagram))
  if received is not :ok(_, _) { panic("no reply came") }
  if bytes.size > 1232 { panic("the reply is too large") }

  reply = json.parse(bytes)
  if reply.at("id").text() != id { panic("the reply is for another request") }
  answered = reply.at("answers").items().count()
  if answered + reply.at("omitted").int() != station_count { panic("a station is unaccounted for") }
  if reply.at("answers").item(0).at("gap").float() <= 0.0 { panic("the gap is wrong") }
}

// These rest on the real stack and the real network, which tells the server about a closed port.
fn check_outlasts_strangers(port: net.Port) {
  client = connect(port)
  nested = request("nested", 0).replace("[]", "[".repeat(32_000) + "]".repeat(32_000))
  datagrams: List<Text> = ["", nested, nested.first_bytes(32_000), request("gone", 3)]
  for datagram in datagrams {
    stranger = connect(port)
    send(stranger, datagram)
    Udp.close(stranger)
    send(client, request("after", 3))
    check_reply(client, "after", 3)
  }
}

fn check_refuses_to_start(port: net.Port) {
  server = start_server(port)
  if Exec.stream(server, :output)?.next() is not none { panic("the server started") }
  if Exec.wait(server) is not :exited(2) { panic("the exit code is wrong") }
}

// The costliest ground for `request`: each layer under the source carries a head wave to each
// station.
fn fine_model(layer_count: Int) -> Text {
  layers = List.filled_by(layer_count, i => {
    if i == 0 { return `{"top_km":0,"p_km_s":2,"s_km_s":1}` }
    speed = 5.0 + 3.0 * F64(i) / F64(layer_count)
    "\{\"top_km\":{20.0 + F64(i) / 100_000.0},\"p_km_s\":{speed},\"s_km_s\":{speed / 2.0}}"
  })

  `{"region":{"south":14,"north":22,"west":-106,"east":-92},`
    + `"max_depth_km":150,"max_distance_km":600,"layers":[`
    + layers.join(",")
    + "]}"
}

// A model may be refused at the start, but a server that starts has to answer. Returns whether it
// started.
fn check_answers_if_started(port: net.Port, layer_count: Int) -> Bool {
  io.save("model.json", fine_model(layer_count))
  server = start_server(port)
  if Exec.stream(server, :output)?.next() is none {
    if Exec.wait(server) is not :exited(2) { panic("the exit code is wrong") }
    return false
  }

  client = connect(port)
  send(client, request("fine", 20))
  check_reply(client, "fine", 20)
  check_stops(server)
  true
}

fn check_ever_finer_models(port: net.Port) {
  var layer_count = 125
  while check_answers_if_started(port, layer_count) { layer_count *= 2 }
  if layer_count <= 2000 { panic("a model that can be served was refused") }
}

fn check_stops(server: exec.Child) {
  if exec.stop(server, :term, 10s) is not :exited(0) { panic("the server didn't stop cleanly") }
}

fn main() {
  port = settings.port("PORT") else panic("PORT isn't set")
  check_refuses_to_start(port)  // There's no model yet.
  io.save("model.json", "\{}")
  check_refuses_to_start(port)

  io.save("model.json", example_model)
  server = start_server(port)
  if Exec.stream(server, :output)?.next() is none { panic("the server didn't start") }
  check_refuses_to_start(port)  // The port is taken.

  clients = List.filled_by(100, _ => connect(port))
  for i, client in clients { send(client, request("{i}", 3)) }
  for i, client in clients { check_reply(client, "{i}", 3) }

  check_outlasts_strangers(port)

  crowded = request("largest", 1870)
  send(clients[0], crowded + " ".repeat(largest_datagram - crowded.size))
  check_reply(clients[0], "largest", 1870)
  check_stops(server)

  check_ever_finer_models(port)
}
