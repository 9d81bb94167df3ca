// Datagrams that can't be read: which get a complaint, and which `id` that has.
import json
import ../protocol { Complaint, Name }
import ../samples { example_source, near, request, round_model, round_source, round_station }
import ./client { ask, complaint_about, send }

const valid_request = request(round_station, "drill", round_source)

// Returns the reply to the valid request after one change to its text.
fn reply_after(from: Str, to: Str) -> Text { ask(valid_request.replace(from, to)) }

test "a request that can't be read is told why" {
  expect reply_after(`"lat":17,`, "")
    == `{"status":"invalid","id":"drill","error":"\"stations[0].lat\": is needed"}`
  expect reply_after("depth_km", "depth").contains("depth")
  expect reply_after("]}", "").starts_with(`{"status":"invalid","error":`)
  expect reply_after("drill", "a".repeat(65)).starts_with(`{"status":"invalid","error":`)
}

test "a request that repeats a field is told so under its own id" {
  expect reply_after(`"lat":17`, `"lat":17,"lat":18`)
    == `{"status":"invalid","id":"drill","error":"\"stations[0].lat\": appears twice"}`
}

test "a request that repeats its id is told so under the last one" {
  expect ask(`{"id":"one",` + request(near, id: "two")[1..])
    == `{"status":"invalid","id":"two","error":"\"id\": appears twice"}`
}

test "an id that was cut inside an emoji doesn't come back as another id" {
  expect reply_after("drill", `drill\ud83c`).starts_with(`{"status":"invalid","error":`)
}

// Each of these changes spoils a request, but leaves it JSON.
table Flaw          | from: Str    | to: Str {
  missing_field     | `"lat":17,`  | ""
  unknown_field     | `"A"`        | `"A","elevation":2240`
  id_in_station     | `"A"`        | `"A","id":"other"`
  repeated_field    | `"lat":17`   | `"lat":17,"lat":18`
  repeated_stations | `"stations"` | `"stations":[],"stations"`
  wrong_type        | `:17`        | `:null`
  huge_number       | `:17`        | `:1e999`
  empty_name        | `"A"`        | `""`
  cut_name          | `"A"`        | `"\ud83c"`
}

test "whatever spoils a request's JSON, the complaint has its id, and never another" (
  id: Name,
  is_id_last: Bool,
) {
  flaw = each(Flaw.all)
  fields = valid_request.trim_prefix(`{"id":"drill",`).trim_suffix("}").replace(flaw.from, flaw.to)
  spellings: List<(Text, Name?)> = [
    (json.quote(id), id),
    (`"\ufffd\ud83c\udf0e"`, "\u{fffd}\u{1f30e}"),
    (`"\udf0e` + json.quote(id)[1..], none),
    ("[{json.quote(id)}]", none),
    ("7", none),
  ]
  for (spelling, expected) in spellings {
    id_field = `"id":` + spelling
    datagram = if is_id_last { "\{{fields},{id_field}}" } else { "\{{id_field},{fields}}" }
    complaint = json.decode_strict<Complaint>(ask(datagram))
    expect complaint.status == "invalid" and complaint.id == expected
  }
}

test "a complaint has the request's id, however deeply the rest is nested" {
  depth = each(1, 100, 30_000)
  expect reply_after(`"A"`, "[".repeat(depth) + "]".repeat(depth))
    .starts_with(`{"status":"invalid","id":"drill",`)
}

test "a complaint leaves out an explanation that doesn't fit" {
  expect ask(`"source"`) == `{"status":"invalid"}`
}

test "a request with capitals in its fields is told which one is wrong" {
  (source_field, stations_field) = each(("Source", "Stations"), ("SOURCE", "STATIONS"))
  datagram = "\{\"id\":\"drill\",\"{source_field}\":{example_source},\"{stations_field}\":[]}"
  _ = complaint_about(datagram, source_field)
}

test "a request in single quotes is invalid" {
  expect ask(`{'source': {'lat': 16.35, 'lon': -98.22, 'depth_km': 20}, 'stations': []}`)
    .starts_with(`{"status":"invalid","error":`)
  expect ask(`'Source'`) == `{"status":"invalid"}`
}

test "other datagrams that can't be read get no reply" {
  expect send(each("source", `"source'`, `{"id":"drill"}`, `{"status":"Source"}`)) is none
}

test "a request in UTF-16 gets no reply, in either byte order" {
  expect send(request(near).bytes.flat_map(byte => [byte, 0])) is none
  expect send(request(near).bytes.flat_map(byte => [0, byte])) is none
}

// With no S in them, the bytes around the word can't spell another one, or start like a reply.
fn without_s(bytes: [u8]) -> List<u8> { bytes.filter(byte => byte is not 's' | 'S') }

test "a datagram that can't be read is invalid just if it has a request's word in matching quotes" (
  before: List<u8>,
  is_capital: [Bool; 8],
  after: List<u8>,
) {
  for word in ["source", "stations", "sources", "station", " source"] {
    spelling = List.filled_by(word.size, i => {
      if is_capital[i] { word.upper_ascii()[i] } else { word[i] }
    })

    for (open, close) in [(`"`, `"`), ("'", "'"), (`"`, "'"), ("'", `"`), (" ", " "), ("`", "`")] {
      datagram = concat([without_s(before), open, spelling, close, without_s(after)])
      if word is "source" | "stations" and open == close and open is `"` | "'" {
        expect ask(datagram).starts_with(`{"status":"invalid"`)
        expect send(ask(datagram)) is none
      } else {
        expect send(datagram) is none
      }

      expect send(concat([`{"status":`, datagram])) is none
    }
  }
}

test "a reply gets no reply, even if it has a request's words in it" {
  reply = reply_after("drill", each("source", "stations"))
  expect send(reply) is none
}

test "no damage to a request gets a large reply, or starts an endless exchange" (
  start: u8,
  removed: u8,
  inserted: List<u8>,
) {
  bytes = valid_request.bytes
  from = Int(start) % bytes.size
  datagram = concat([bytes[..from], inserted, bytes[min(from + removed, bytes.size)..]])
  reply = send(datagram, round_model()) else return
  expect send(reply) is none
}
