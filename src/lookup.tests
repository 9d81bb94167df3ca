import sim
import tasks
import ./protocol { Broadcast, Name, Shortfall, Source }
import ./samples

const source = Source { lat: 16.0, lon: -99.0, depth_km: 12.0 }

// Some of these places are too far from the source, and some are outside the region.
type Latitude = Int where 13 <= it <= 23
type StationCount = Int where 0 <= it <= 120

// Sends a request as a client would, checks the size of the reply, and reads it. Corrections of 0
// are left out, since they'd only give the reply more room.
fn exchange(request: Request) -> Reply {
  datagram = json.encode(request).replace(`,"p_correction_s":0.000,"s_correction_s":0.000`, "")
  expect not datagram.contains("correction")
  reply = respond(samples.round_model(), datagram) else panic("a request gets a reply")
  expect reply.size <= 1232 and reply.size <= 3 * datagram.size
  json.decode_strict<Reply>(reply)
}

fn numbered_stations(count: Int, lat: F64) -> List<Station> {
  List.filled_by(count, i => Station { name: "{i}", lat, lon: -99.0 })
}

test "asking again for the omitted stations gets each one answered once" (
  count: StationCount,
  lat: Latitude,
) {
  stations = numbered_stations(count, F64(lat))
  var answered = List<Name>()
  while answered.size < count {
    reply = exchange(Request { id: none, source, stations: copy stations[answered.size..] })
    expect not reply.answers.is_empty()
    answered.append(reply.answers.map(answer => answer.name))
    expect answered.size + reply.omitted == count
  }

  expect answered == stations.map(station => station.name)
}

test "a reply is filled before any station is omitted" {
  reply = exchange(Request { id: none, source, stations: numbered_stations(100, 17.0) })
  expect reply.answers.size == 15 and reply.omitted == 85
  one_more = Reply { ..reply, answers: reply.answers + [reply.answers[14]], omitted: 84 }
  expect json.encode(one_more).size > 1232
}

test "a request with no stations gets no answers" {
  expect exchange(Request { id: none, source, stations: [] })
    == Reply { status: :ok, id: none, answers: [], omitted: 0 }
}

// The slowest ground gives the longest numbers, and a name can grow when it's escaped.
test "the first station is answered whatever its name, however tersely it's asked for" {
  slowest = samples.round_model_json
    .replace(`"max_distance_km": 600`, `"max_distance_km": 20016`)
    .replace(`6, "s_km_s": 3`, `0.002, "s_km_s": 0.001`)
    .replace(`10, "s_km_s": 5`, `0.002, "s_km_s": 0.001`)
  char: Str = each("a", "<", "\u{7f}", "\u{80}", "\u{2028}", "é", `\"`, `\u0001`)
  size = json.decode<Text>("\"{char}\"").size
  name = char.repeat(each(1, 64 / size))
  datagram = samples.request(
    "\{\"name\":\"{name}\",\"lat\":22,\"lon\":-92}",
    json.decode<Text>("\"{name}\""),
    samples.round_source,
  )
  reply = respond(json.decode<Model>(slowest), datagram) else panic("a request gets a reply")
  expect reply.contains(`"gap":`) and reply.ends_with(`"omitted":0}`)
  expect reply.size <= min(1232, 3 * datagram.size)
}

// The next four tests are why the size checks never end a request. A text takes no more room in
// a reply than it did in the request, and the rest of the shortest reply is small.
test "no character has a shorter spelling in a request than it gets in a reply" {
  var plain = ""
  for code in 0..=0x10_ffff {
    char = Char.of(u32(code)) else continue
    if code >= 0x20 and char is not '"' | '\\' {
      plain.push_char(char)
      continue
    }

    expect json.decode_strict<Text>("\"{char}\"") fails _
    has_short_escape = `"\/bfnrt`.chars.any(c => json.decode<Text>("\"\\{c}\"") == "{char}")
    expect json.encode("{char}").size == 2 + if has_short_escape { 2 } else { 6 }
  }

  expect json.encode(plain).size == 2 + plain.size
}

test "a first answer with the widest numbers fits the room of the tersest request" {
  name: Name = each("a", "\u{1}".repeat(64))
  id: Name? = each(none, name)
  widest = "-9223372036854775.807"
  (km, time) = (json.decode<Kilometers>(widest), json.decode<rays.Seconds>(widest))
  outcome = each(
    Outcome.ok(Arrivals { km, p: time, s: time, gap: time, raised: true }),
    Outcome.refused(Refusal { reason: :outside_region }),
  )
  answers: List<Answer> = [Answer { name, outcome: format.Flat(outcome) }]
  reply = Reply { status: :ok, id, answers, omitted: 65_535 }
  request = tersest_request(id, [name])
  expect json.encode(reply).size <= min(1232, 3 * request.size)
}

test "a reply with no answers fits the room of the tersest datagram that gets it" {
  id: Name? = each(none, "a", "\u{1}".repeat(64))
  name: Name = each("a", "\u{1}".repeat(64))
  (datagram, words) = each(
    (tersest_request(id, []), `"refused"`),
    (tersest_request(id, [name, name]), `"duplicate_names"`),
    (tersest_drill(id, [], [name, name]), `"duplicate_names"`),
    ("\{\"id\":{json.encode(id)},\"source\":0}", `"invalid"`),
    (`{"id":"source"}`, `"invalid"`),
    (`"source"`, `"invalid"`),
  )
  reply = respond(samples.round_model(), datagram) else panic("a request gets a reply")
  expect reply.contains(words) and reply.size <= min(1232, 3 * datagram.size)
}

test "an alert with the widest numbers fits too, with a first answer or with its sensor's name" {
  name: Name = each("a", "\u{1}".repeat(64))
  id: Name? = each(none, name)
  widest = "-9223372036854775.807"
  (km, time) = (json.decode<Kilometers>(widest), json.decode<rays.Seconds>(widest))
  broadcast = Broadcast { at: time, sensor: name, skipped: 500, first_outside: 499, raised: 500 }
  shortfall = Shortfall { skipped: 500, first_outside: 499 }

  alert = each(Alert.ok(broadcast), Alert.too_few(shortfall)).without_sensor()
  answered = Reply { status: :ok, id, alert, answers: [], omitted: 65_535 }.with_answer(
    name,
    :ok(Arrivals { km, p: time, s: time, gap: time, raised: true, warning: time }),
  )
  expect json.encode(answered).size <= min(1232, 3 * tersest_drill(id, [name], []).size)

  named = Reply { status: :ok, id, alert: :ok(broadcast), answers: [], omitted: 0 }
  expect json.encode(named).size <= min(1232, 3 * tersest_drill(id, [], [name]).size)
}

// Has no spaces, and one digit for each number.
fn tersest_request(id: Name?, names: [Name]) -> Text {
  id_field = if id is some(text) { "\"id\":{json.quote(text)}," } else { "" }
  stations = tersest_places(names)
  "\{{id_field}\"source\":\{\"lat\":0,\"lon\":0,\"depth_km\":0},\"stations\":[{stations}]}"
}

fn tersest_drill(id: Name?, stations: [Name], sensors: [Name]) -> Text {
  alert = "\{\"sensors\":[{tersest_places(sensors)}],\"needed\":1}"
  "{tersest_request(id, stations).trim_suffix("}")},\"alert\":{alert}}"
}

fn tersest_places(names: [Name]) -> Text {
  names.map(name => "\{\"name\":{json.quote(name)},\"lat\":0,\"lon\":0}").join(",")
}

test "with too little room, a request ends with no reply" {
  sim.allow_panics(2)
  expect checked_for_size("abc", 3) == "abc"
  expect tasks.isolated(() => checked_for_size("abc", 2)) fails _

  request = Request { id: none, source, stations: numbered_stations(1, 17.0) }
  expect tasks.isolated(() => reply_to(samples.round_model(), request, 60)) fails _
}
