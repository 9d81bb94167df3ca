// The checks on a reply's size, and why they never end a request. The other tests of whole requests
// are in requests/.
import sim
import tasks
import ./protocol { Alert, Arrivals, Broadcast, Kilometers, Name, Outcome, Refusal, Shortfall }
import ./rays { Seconds }
import ./requests/client { ask }
import ./samples { drill, near, request, round_model_json, round_source, widest_name }

// The slowest ground gives the longest numbers, and a name can grow when it's escaped.
test "the first station is answered whatever its name, however tersely it's asked for" {
  slowest = round_model_json
    .replace(`"max_distance_km": 600`, `"max_distance_km": 20016`)
    .replace(`6, "s_km_s": 3`, `0.002, "s_km_s": 0.001`)
    .replace(`10, "s_km_s": 5`, `0.002, "s_km_s": 0.001`)
  char: Str = each("a", "<", "\u{7f}", "\u{80}", "\u{2028}", "é", `\"`, `\u0001`)
  size = json.decode<Text>("\"{char}\"").size
  name = char.repeat(each(1, 64 / size))

  // The name is put in last, so that it's spelled as it is above.
  datagram = request(`{"name":"?","lat":22,"lon":-92}`, "?", round_source).replace("?", name)
  reply = ask(datagram, json.decode<Model>(slowest))
  expect reply.contains(`"gap":`) and reply.ends_with(`"omitted":0}`)
}

// The next four tests are why the size checks never end a request. A text takes no more room in
// a reply than it did in the request, and the rest of the shortest reply is small.
test "no character has a shorter spelling in a request than it gets in a reply" {
  var plain = ""
  for code in 0..=0x10_ffff {
    char = Char.of(u32(code)) else continue
    if code >= 0x20 and char is not '"' | '\\' {
      plain.push_char(char)
      continue
    }

    expect json.decode_strict<Text>("\"{char}\"") fails _
    has_short_escape = `"\/bfnrt`.chars.any(c => json.decode<Text>("\"\\{c}\"") == "{char}")
    expect json.encode("{char}").size == 2 + if has_short_escape { 2 } else { 6 }
  }

  expect json.encode(plain).size == 2 + plain.size
}

test "a first answer with the widest numbers fits the room of the tersest request" {
  name: Name = each("a", widest_name)
  id: Name? = each(none, name)
  widest = "-9223372036854775.807"
  (km, time) = (json.decode<Kilometers>(widest), json.decode<Seconds>(widest))
  outcome = each(
    Outcome.ok(Arrivals { km, p: time, s: time, gap: time, raised: true }),
    Outcome.refused(Refusal { reason: :outside_region }),
  )
  reply = Reply { status: :ok, id, answers: [], omitted: 65_535 }.with_answer(name, outcome)
  expect json.encode(reply).size <= min(1232, 3 * tersest_request(id, [name]).size)
}

test "a reply with no answers fits the room of the tersest datagram that gets it" {
  id: Name? = each(none, "a", widest_name)
  name: Name = each("a", widest_name)
  (datagram, words) = each(
    (tersest_request(id, []), `"refused"`),
    (tersest_request(id, [name, name]), `"duplicate_names"`),
    (tersest_drill(id, [], [name, name]), `"duplicate_names"`),
    ("\{\"id\":{json.encode(id)},\"source\":0}", `"invalid"`),
    (`{"id":"source"}`, `"invalid"`),
    (`"source"`, `"invalid"`),
  )
  expect ask(datagram).contains(words)
}

test "an alert with the widest numbers fits too, with a first answer or with its sensor's name" {
  name: Name = each("a", widest_name)
  id: Name? = each(none, name)
  widest = "-9223372036854775.807"
  (km, time) = (json.decode<Kilometers>(widest), json.decode<Seconds>(widest))
  broadcast = Broadcast { at: time, sensor: name, skipped: 500, first_outside: 499, raised: 500 }
  shortfall = Shortfall { skipped: 500, first_outside: 499 }

  alert = each(Alert.ok(broadcast), Alert.too_few(shortfall)).without_sensor()
  answered = Reply { status: :ok, id, alert, answers: [], omitted: 65_535 }.with_answer(
    name,
    :ok(Arrivals { km, p: time, s: time, gap: time, raised: true, warning: time }),
  )
  expect json.encode(answered).size <= min(1232, 3 * tersest_drill(id, [name], []).size)

  named = Reply { status: :ok, id, alert: :ok(broadcast), answers: [], omitted: 0 }
  expect json.encode(named).size <= min(1232, 3 * tersest_drill(id, [], [name]).size)
}

// These have one digit for each number.
const tersest_source = `{"lat":0,"lon":0,"depth_km":0}`

fn tersest_places(names: [Name]) -> Text {
  names.map(name => "\{\"name\":{json.quote(name)},\"lat\":0,\"lon\":0}").join(",")
}

fn tersest_request(id: Name?, stations: [Name]) -> Text {
  request(tersest_places(stations), id, tersest_source)
}

fn tersest_drill(id: Name?, stations: [Name], sensors: [Name]) -> Text {
  drill(tersest_places(sensors), `"needed":1`, tersest_places(stations), id, tersest_source)
}

test "with too little room, a request ends with no reply" {
  sim.allow_panics(2)
  expect checked_for_size("abc", 3) == "abc"
  expect tasks.isolated(() => checked_for_size("abc", 2)) fails _

  asked = read_request(request(near))
  expect tasks.isolated(() => reply_to(samples.example_model(), asked, 60)) fails _
}
