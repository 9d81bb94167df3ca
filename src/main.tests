// These tests run the real main on a simulated network and clock.
import sim
import tasks
import server/scenarios { checkpoint, send_sigterm, start, udp_connect_to, write_bytes, write_file }
import ./samples { cdmx, drill, example_model_json, request, round_source, round_station }

with scenarios

const flags: List<Text> = ["--listen", "127.0.0.1:8090", "--model", "model.json"]
const model_file: (Str, [u8]) = ("model.json", samples.round_model_json)

fn round_request(id: Str, stations: Str = round_station) -> Text {
  request(stations, id, round_source)
}

fn with_server(scenario: fn()) {
  scenarios.run(main, settings: flags, files: [model_file], scenario)
}

// Sends a datagram, and returns the reply, which is empty if none comes.
fn exchange(client: Str, datagram: [u8]) -> Text {
  udp_connect_to(client, 8090)
  write_bytes(client, datagram, 1s).bytes().utf8_lossy()
}

// At this distance the fast wave comes along the mantle, after 111.195 / 10 + 6.4 seconds.
test "a station is told when each wave arrives, and the gap between them" {
  with_server(() => {
    expect exchange("client", round_request("drill"))
      == `{"status":"ok","id":"drill","answers":[{"status":"ok","name":"A","km":111.195,`
        + `"p":17.519,"s":35.039,"gap":17.520}],"omitted":0}`
  })
}

test "a station that's out of range is refused, and the others are still answered" {
  with_server(() => {
    far = `{"name":"B","lat":22,"lon":-99},{"name":"C","lat":17,"lon":99}`
    expect exchange("client", round_request("drill", "{far},{round_station}")).contains(
      `[{"status":"refused","name":"B","reason":"too_far"},`
        + `{"status":"refused","name":"C","reason":"outside_region"},`
        + `{"status":"ok","name":"A",`
    )
  })
}

test "a source that's out of range is refused, and its stations are counted as omitted" {
  with_server(() => {
    too_deep = `{"lat":16,"lon":-99,"depth_km":101}`
    expect exchange("client", request(round_station, "drill", too_deep))
      == `{"status":"refused","id":"drill","reason":"too_deep","answers":[],"omitted":1}`
  })
}

test "the server carries on after datagrams that aren't requests" {
  with_server(() => {
    expected = exchange("client", round_request("drill"))
    expect exchange("stranger", [0, 1, 255]) == ""
    expect exchange("stranger", expected) == ""
    expect exchange("stranger", round_request("bad", "[".repeat(60_000)))
      .starts_with(`{"status":"invalid"`)
    expect exchange("client", round_request("drill")) == expected
  })
}

test "clients that ask at once get the replies that they would get alone" {
  with_server(() => {
    requests =
      List.filled_by(4, i => round_request("{i}", `{"name":"A","lon":-99,"lat":` + "{17 + i}}"))
    alone = requests.map(datagram => exchange("alone", datagram))
    expect alone.all(reply => reply.contains(`"gap":`))
    together =
      simulate(only: [], () => tasks.map_index(4, i => exchange("client-{i}", requests[i])))
    expect together == alone
  })
}

test "drills that are asked about at once each get their own alert" {
  with_server(() => {
    drills = List.filled_by(4, delay => {
      drill(round_station, "\"needed\":1,\"delay_s\":{delay}", round_station, "drill", round_source)
    })

    replies = simulate(only: [], () => tasks.map_index(4, i => exchange("client-{i}", drills[i])))
    for delay, reply in replies {
      expect reply.contains("\"at\":{17 + delay}.519,")
      expect reply.contains("\"warning\":{17 - delay}.520}")
    }
  })
}

// No known request causes a panic, so this plants one in those with the id "poison".
type PoisonedUdp {}

PoisonedUdp is Udp {
  forward listen,
    connect,
    connect_public,
    write,
    write_all,
    send,
    send_public,
    receive,
    receive_now,
    reply_all,
    close

  fn reply(self, socket: net.Socket, to: net.Peer, bytes: [u8]) -> Udp.reply {
    if bytes.contains(`"poison"`) { panic("a planted bug") }
    Udp.reply(socket, to, bytes)
  }
}

fn poisoned_main() -> u8 {
  with Udp = PoisonedUdp {} { main() }
}

fn with_poisoned_server(scenario: fn()) {
  scenarios.run(poisoned_main, settings: flags, files: [model_file], scenario)
}

test "the server carries on after more panics than it has workers" {
  panics = max_requests_at_once + 1
  sim.allow_panics(panics)
  with_poisoned_server(() => {
    since = checkpoint()
    expected = exchange("client", round_request("drill"))
    expect expected.contains(`"gap":`)
    for _ in 0..panics {
      expect exchange("stranger", round_request("poison")) == ""
      expect exchange("client", round_request("drill")) == expected
    }

    expect sim.panic_count() == panics and since.exit_codes() == []
  })
}

test "a panic doesn't touch the requests that are being answered beside it" {
  sim.allow_panics(1)
  with_poisoned_server(() => {
    ids = ["before", "poison", "after"]
    expected = ids.map(id => if id == "poison" { "" } else { exchange("alone", round_request(id)) })
    expect simulate(only: [], () => tasks.map(ids, id => exchange(id, round_request(id))))
      == expected
    expect expected.count(reply => reply.contains(`"gap":`)) == 2 and sim.panic_count() == 1
  })
}

// A socket that fails when it's sent the word "break".
type BrittleUdp {}

BrittleUdp is Udp {
  forward listen,
    connect,
    connect_public,
    write,
    write_all,
    send,
    send_public,
    receive_now,
    reply,
    reply_all,
    close

  fn receive(self, socket: net.Socket, edit into: List<u8>, max_bytes: Int) -> Udp.receive {
    received = Udp.receive(socket, edit into, max_bytes)
    if into.contains("break") { :closed } else { received }
  }
}

fn brittle_main() -> u8 {
  with Udp = BrittleUdp {} { main() }
}

test "the server exits with 1 if its socket fails" {
  scenarios.run(brittle_main, settings: flags, files: [model_file], () => {
    since = checkpoint()
    expect exchange("client", "break") == ""
    expect since.exit_codes() == [1]
  })
}

test "an edited model takes effect at a restart, and one with an unknown field is refused" {
  scenarios.run(main, settings: flags, files: [("model.json", example_model_json)], () => {
    narrower = example_model_json.replace(`"max_distance_km": 600`, `"max_distance_km": 300`)
    write_file("model.json", narrower)
    expect exchange("client", request(cdmx)).contains(`"p":50.710,"s":87.702`)

    start(flags)
    expect exchange("client", request(cdmx)).contains(`"reason":"too_far"`)

    send_sigterm()
    write_file("model.json", narrower.replace(`"region"`, `"name":"Oaxaca","region"`))
    since = checkpoint()
    start(flags)
    expect since.exit_codes() == [2]
  })
}

test "the server stops at once when it's told to" {
  with_server(() => {
    since = checkpoint()
    send_sigterm()
    expect since.exit_codes() == [0] and checkpoint().at - since.at < 1000
  })
}
