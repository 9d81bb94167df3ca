import ./protocol { Name, Source }
import ./samples

const source = Source { lat: 16.0, lon: -99.0, depth_km: 12.0 }

// Some of these places are too far from the source, and some are outside the region.
type Latitude = Int where 13 <= it <= 23
type StationCount = Int where 0 <= it <= 120

// Sends a request as a client would, checks the size of the reply, and reads it.
fn exchange(request: Request) -> Reply {
  datagram = json.encode(request)
  reply = respond(samples.model(), datagram) else panic("a request gets a reply")
  expect reply.size <= 1232 and reply.size <= 3 * datagram.size
  json.decode_strict<Reply>(reply)
}

fn numbered_stations(count: Int, lat: F64) -> List<Station> {
  List.filled_by(count, i => Station { name: "{i}", lat, lon: -99.0 })
}

test "asking again for the omitted stations gets each one answered once" (
  count: StationCount,
  lat: Latitude,
) {
  stations = numbered_stations(count, F64(lat))
  var answered = List<Name>()
  while answered.size < count {
    reply = exchange(Request { id: none, source, stations: copy stations[answered.size..] })
    expect not reply.answers.is_empty()
    answered.append(reply.answers.map(answer => answer.name))
    expect answered.size + reply.omitted == count
  }

  expect answered == stations.map(station => station.name)
}

test "a reply is filled before any station is omitted" {
  reply = exchange(Request { id: none, source, stations: numbered_stations(100, 17.0) })
  expect reply.answers.size == 15 and reply.omitted == 85
  one_more = Reply { ..reply, answers: reply.answers + [reply.answers[14]], omitted: 84 }
  expect json.encode(one_more).size > 1232
}

test "a request with no stations gets no answers" {
  expect exchange(Request { id: none, source, stations: [] })
    == Reply { status: :ok, id: none, answers: [], omitted: 0 }
}

test "a name that's given twice gets no answers, even if the second would have been omitted" {
  stations = numbered_stations(each(1, 100), 17.0) + [Station { name: "0", lat: 18.0, lon: -99.0 }]
  expect exchange(Request { id: none, source, stations })
    == Reply { status: :duplicate_names, id: none, answers: [], omitted: stations.size }
}

// The slowest ground gives the longest numbers, and a name can grow when it's escaped.
test "the first station is answered whatever its name, however tersely it's asked for" {
  slowest = samples.model_json
    .replace(`"max_distance_km": 600`, `"max_distance_km": 20016`)
    .replace(`6, "s_km_s": 3`, `0.002, "s_km_s": 0.001`)
    .replace(`10, "s_km_s": 5`, `0.002, "s_km_s": 0.001`)
  char: Str = each("a", "<", "\u{7f}", "\u{80}", "\u{2028}", "é", `\"`, `\u0001`)
  size = json.decode<Text>("\"{char}\"").size
  name = char.repeat(each(1, 64 / size))
  datagram = samples.request(name, "\{\"name\":\"{name}\",\"lat\":22,\"lon\":-92}")
  reply = respond(json.decode<Model>(slowest), datagram) else panic("a request gets a reply")
  expect reply.contains(`"gap":`) and reply.ends_with(`"omitted":0}`)
  expect reply.size <= min(1232, 3 * datagram.size)
}

const valid_request = samples.request("drill", `{"name":"A","lat":17,"lon":-99}`)

// Returns the reply to the valid request after one change to its text.
fn reply_after(from: Str, to: Str) -> Text {
  respond(samples.model(), valid_request.replace(from, to)) else "no reply"
}

test "a request that can't be read is told why" {
  expect reply_after(`"lat":17,`, "")
    == `{"status":"invalid","id":"drill","error":"\"stations[0].lat\": is needed"}`
  expect reply_after("depth_km", "depth").contains("depth")
  expect reply_after("]}", "").starts_with(`{"status":"invalid","error":`)
  expect reply_after("drill", "a".repeat(65)).starts_with(`{"status":"invalid","error":`)
}

test "a number or a name that can't be used makes a request invalid" {
  (from, to) = each(
    (`:12`, `:1e999`),
    (`:12`, `:"NaN"`),
    (`:17`, `:null`),
    (`"A"`, `""`),
    (`"A"`, `"A","height_km":2`),
  )
  expect reply_after(from, to).starts_with(`{"status":"invalid","id":"drill","error":`)
}

test "a complaint leaves out an explanation that doesn't fit" {
  expect respond(samples.model(), `"source"`) == `{"status":"invalid"}`
}

test "a reply gets no reply, even if it has a request's words in it" {
  reply = reply_after("drill", each("source", "stations"))
  expect respond(samples.model(), reply) is none
}

test "no damage to a request gets a large reply, or starts an endless exchange" (
  start: u8,
  removed: u8,
  inserted: List<u8>,
) {
  bytes = valid_request.bytes
  from = Int(start) % bytes.size
  datagram = concat([bytes[..from], inserted, bytes[min(from + removed, bytes.size)..]])
  reply = respond(samples.model(), datagram) else return
  expect reply.size <= min(1232, 3 * datagram.size)
  expect respond(samples.model(), reply) is none
}
