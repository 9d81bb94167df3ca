// What goes into a reply when not everything fits, and asking again for the rest.
import json
import ../protocol { Alert, Broadcast, Name, Reply }
import ../samples {
  Site, a, b, drill, goes_out, near, outside, request, round_model, round_source, widest_name,
}
import ./client { arrivals, ask, read_reply, warnings }

// Some of these places are too far from the round source, and some are outside the region.
type Latitude = Int where 13 <= it <= 23
type StationCount = Int where 0 <= it <= 120

// Asks about a station for each of these numbers, which is its name.
fn ask_about(numbers: [Int], lat: Latitude) -> Reply {
  stations = numbers.map(number => "\{\"name\":\"{number}\",\"lat\":{lat},\"lon\":-99}")
  read_reply(request(stations.join(","), source: round_source), round_model())
}

test "a request with no stations gets no answers" {
  expect read_reply(request("")) == Reply { status: :ok, id: none, answers: [], omitted: 0 }
}

test "a reply is filled before any station is omitted" {
  reply = ask_about(List.filled_by(100, i => i), lat: 17)
  expect reply.answers.size == 15 and reply.omitted == 85
  one_more = Reply { ..reply, answers: reply.answers + [reply.answers[14]], omitted: 84 }
  expect json.encode(one_more).size > 1232
}

test "asking again for the omitted stations gets each one answered once" (
  count: StationCount,
  lat: Latitude,
) {
  numbers = List.filled_by(count, i => i)
  var answered = List<Name>()
  while answered.size < count {
    reply = ask_about(numbers[answered.size..], lat)
    expect not reply.answers.is_empty()
    answered.append(reply.answers.map(answer => answer.name))
    expect answered.size + reply.omitted == count
  }

  expect answered == numbers.map(number => "{number}")
}

test "asking again gets each station answered once, under the same alert" {
  sensors = "{Site.cdmx.numbered(498).join(",")},{a},{b}"
  stations = Site.cdmx.numbered(40)
  var answered = List<Text>()
  while answered.size < 40 {
    reply = read_reply(drill(sensors, stations: stations[answered.size..].join(",")))
    expect reply.alert == goes_out(11.064, "B") and not reply.answers.is_empty()
    expect warnings(reply).all(warning => warning == 76.638)
    for answer in reply.answers { answered.push(answer.name) }
    expect answered.size + reply.omitted == 40
  }

  expect answered == List.filled_by(40, i => "{i}")
}

const widest_station = Site.cdmx.json(name: widest_name)

fn crowded_drill(sensor_name: Str, stations: Str) -> Text {
  drill(Site.a.json(name: sensor_name), `"needed":1`, stations, id: widest_name)
}

test "the sensor's name gives way to the first answer" {
  reply = read_reply(crowded_drill(widest_name, widest_station))
  expect reply.alert == goes_out(4.653, none) and warnings(reply) == [83.049] and reply.omitted == 0
  expect read_reply(crowded_drill(widest_name, "")).alert == goes_out(4.653, widest_name)
  expect read_reply(crowded_drill(widest_name, "{widest_station},{near}")).omitted == 0
}

test "the sensor's name stays if there's just room, and never gives way to a second answer" {
  stations = "{widest_station},{widest_station.replace(`\u0001`, `\u0002`)}"
  spare = 1232 - ask(crowded_drill("A", stations)).size
  name = "A" + "\u{1}".repeat(spare / 6) + "a".repeat(spare % 6)
  datagram = crowded_drill(name, "{widest_station},{near}")
  expect ask(datagram).size == 1232
  expect read_reply(datagram).alert == goes_out(4.653, name) and read_reply(datagram).omitted == 1
  expect read_reply(crowded_drill(name + "a", stations)).alert == goes_out(4.653, none)
}

test "the signs of a slip never give way, though the sensor's name does" {
  station = Site.near.json(p: "4", name: widest_name)
  sensor = Site.a.json(p: "-5", name: widest_name)
  expect ask(drill("{sensor},{outside}", `"needed":1`, station, id: widest_name))
    == `{"status":"ok","id":`
      + json.quote(widest_name)
      + `,"alert":{"status":"ok","at":0.000,"skipped":1,"first_outside":1,"raised":1},`
      + `"answers":[{"status":"ok","name":`
      + json.quote(widest_name)
      + `,"km":5.955,"p":7.598,"s":7.598,"gap":0.000,"raised":true,"warning":7.598}],"omitted":0}`
}

// Names of every width, since what fits depends on all of them.
type Escapes = Int where 0 <= it <= 63

fn wide_name(number: Int, escapes: Escapes) -> Text { "{number}" + "\u{1}".repeat(escapes) }

test "whatever the names, asking again gets further, and only the sensor's name gives way" (
  id_escapes: Escapes,
  sensor_escapes: Escapes,
  station_escapes: [Escapes; 8],
) {
  (id, sensor) = (wide_name(0, id_escapes), wide_name(0, sensor_escapes))
  names = List.filled_by(8, i => wide_name(i, station_escapes[i]))

  expect_each_answered(
    id,
    sensors: Site.a.json(name: sensor),
    stations: names.map(name => Site.cdmx.json(name: name)),
    alert: goes_out(4.653, sensor),
    ending: `"gap":36.992,"warning":83.049}`,
  )

  // The same, with every sign of a slip.
  expect_each_answered(
    id,
    sensors: "{Site.a.json(p: "-5", name: sensor)},{outside}",
    stations: names.map(name => Site.near.json(p: "4", name: name)),
    alert: goes_out(0, sensor, skipped: 1, first_outside: 1, raised: 1),
    ending: `"gap":0.000,"raised":true,"warning":7.598}`,
  )
}

// Asks until none is omitted. Each answer has to have this ending, and each reply this alert, which
// lacks its sensor just when the first answer wouldn't fit with it.
fn expect_each_answered(id: Str, sensors: Str, stations: [Text], alert: Alert, ending: Str) {
  :ok(broadcast) = alert else panic("the alert goes out")
  unnamed: Alert = :ok(Broadcast { ..broadcast, sensor: none })
  names = stations.map(station => json.parse(station).at("name").text())
  var done = 0
  while done < stations.size {
    text = ask(drill(sensors, `"needed":1`, stations[done..].join(","), id))
    reply = json.decode_strict<Reply>(text)
    count = reply.answers.size
    expect count > 0 and done + count + reply.omitted == stations.size
    expect reply.answers.map(answer => answer.name) == names[done..done + count]
    expect text.count(ending) == count

    shortest = Reply {
      ..reply,
      alert,
      answers: [reply.answers[0]],
      omitted: stations.size - done - 1,
    }

    shown = if json.encode(shortest).size <= 1232 { alert } else { unnamed }
    expect reply.alert == shown and text.contains(json.encode(shown))
    done += count
  }
}
