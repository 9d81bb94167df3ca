// These tests run the real main on a simulated network and clock.
import server/scenarios { checkpoint, send_sigterm, udp_connect_to, write_bytes }

with scenarios

fn with_server(scenario: fn()) {
  scenarios.run(main, settings: ["--listen", "127.0.0.1:8090"], scenario)
}

// Sends a datagram, and returns the reply, which is empty if none comes.
fn ask(client: Str, datagram: [u8]) -> Text {
  udp_connect_to(client, 8090)
  write_bytes(client, datagram, 1s).bytes().utf8_lossy()
}

fn request(id: Str, stations: Str) -> Text {
  source = `{"lat":16,"lon":-99,"depth_km":10}`
  "\{\"id\":\"{id}\",\"source\":{source},\"stations\":[{stations}]}"
}

test "a station is told its distance" {
  with_server(() => {
    expect ask("client", request("drill", `{"name":"A","lat":17,"lon":-99}`))
      == `{"id":"drill","answers":[{"name":"A","km":111.195}]}`
  })
}

test "the server stops at once when it's told to" {
  with_server(() => {
    since = checkpoint()
    send_sigterm()
    expect since.exit_codes() == [0] and checkpoint().at - since.at < 1000
  })
}
