import ./protocol { Name, Source }
import ./samples

const source = Source { lat: 16.0, lon: -99.0, depth_km: 12.0 }

// Some of these places are too far from the source, and some are outside the region.
type Latitude = Int where 13 <= it <= 23
type StationCount = Int where 0 <= it <= 120

// Sends a request as a client would, checks the size of the reply, and reads it.
fn exchange(request: Request) -> Reply {
  datagram = json.encode(request)
  reply = respond(samples.model(), datagram) else panic("a request gets a reply")
  expect reply.size <= 1232 and reply.size <= 3 * datagram.size
  json.decode_strict<Reply>(reply)
}

fn numbered_stations(count: Int, lat: F64) -> List<Station> {
  List.filled_by(count, i => Station { name: "{i}", lat, lon: -99.0 })
}

test "asking again for the omitted stations gets each one answered once" (
  count: StationCount,
  lat: Latitude,
) {
  stations = numbered_stations(count, F64(lat))
  var answered = List<Name>()
  while answered.size < count {
    reply = exchange(Request { id: none, source, stations: copy stations[answered.size..] })
    expect not reply.answers.is_empty()
    answered.append(reply.answers.map(answer => answer.name))
    expect answered.size + reply.omitted == count
  }

  expect answered == stations.map(station => station.name)
}

test "a reply is filled before any station is omitted" {
  reply = exchange(Request { id: none, source, stations: numbered_stations(100, 17.0) })
  expect reply.answers.size == 15 and reply.omitted == 85
  one_more = Reply { ..reply, answers: reply.answers + [reply.answers[14]], omitted: 84 }
  expect json.encode(one_more).size > 1232
}

test "a request with no stations gets no answers" {
  expect exchange(Request { id: none, source, stations: [] })
    == Reply { status: :ok, id: none, answers: [], omitted: 0 }
}

test "a name that's given twice gets no answers, even if the second would have been omitted" {
  stations = numbered_stations(each(1, 100), 17.0) + [Station { name: "0", lat: 18.0, lon: -99.0 }]
  expect exchange(Request { id: none, source, stations })
    == Reply { status: :duplicate_names, id: none, answers: [], omitted: stations.size }
}

// The slowest ground gives the longest numbers, and a name can grow when it's escaped.
test "the first station is answered whatever its name, however tersely it's asked for" {
  slowest = samples.model_json
    .replace(`"max_distance_km": 600`, `"max_distance_km": 20016`)
    .replace(`6, "s_km_s": 3`, `0.002, "s_km_s": 0.001`)
    .replace(`10, "s_km_s": 5`, `0.002, "s_km_s": 0.001`)
  char: Str = each("a", "<", "\u{7f}", "\u{80}", "\u{2028}", "é", `\"`, `\u0001`)
  size = json.decode<Text>("\"{char}\"").size
  name = char.repeat(each(1, 64 / size))
  datagram = samples.request(name, "\{\"name\":\"{name}\",\"lat\":22,\"lon\":-92}")
  reply = respond(json.decode<Model>(slowest), datagram) else panic("a request gets a reply")
  expect reply.contains(`"gap":`) and reply.ends_with(`"omitted":0}`)
  expect reply.size <= min(1232, 3 * datagram.size)
}
