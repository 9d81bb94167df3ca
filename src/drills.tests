// Requests with an alert, as a client writes them, and the replies that the example model gives.
import json
import ./lookup
import ./protocol { Alert, Broadcast, Complaint, Name, Reply }
import ./rays { Seconds }
import ./samples

const source = `{"lat":16.35,"lon":-98.22,"depth_km":20}`
const cdmx = `{"name":"CDMX","lat":19.43,"lon":-99.13}`
const near = `{"name":"Near","lat":16.4,"lon":-98.2}`
const a = `{"name":"A","lat":16.34,"lon":-98.05}`
const b = `{"name":"B","lat":16.69,"lon":-98.41}`
const c = `{"name":"C","lat":16.6,"lon":-99}`
const outside = `{"name":"X","lat":32.51,"lon":-117.04}`
const too_far = `{"name":"Y","lat":21,"lon":-105}`

fn drill(
  sensors: Str = "{c},{a},{b}",
  options: Str = `"needed":2,"delay_s":3`,
  stations: Str = "{cdmx},{near}",
  id: Str? = none,
) -> Text {
  id_field = if id is some(text) { "\"id\":{json.quote(text)}," } else { "" }
  alert = "\{\"sensors\":[{sensors}],{options}}"
  "\{{id_field}\"source\":{source},\"stations\":[{stations}],\"alert\":{alert}}"
}

fn distant_sensors(count: Int) -> Text {
  List.filled_by(count, i => "\{\"name\":\"{i}\",\"lat\":18,\"lon\":-99}").join(",")
}

fn ask(datagram: Str) -> Text {
  reply = lookup.respond(samples.example_model(), datagram) else panic("a request gets a reply")
  expect reply.size <= min(1232, 3 * datagram.size)
  reply
}

fn reply_to(datagram: Str) -> Reply { json.decode_strict<Reply>(ask(datagram)) }

fn goes_out(at: Seconds, sensor: Name?, skipped: Size = 0, first_outside: Size? = none) -> Alert {
  :ok(Broadcast { at, sensor, skipped, first_outside })
}

fn warnings(reply: Reply) -> List<Seconds?> {
  reply.answers.map(answer => if answer.outcome.value is :ok(times) { times.warning } else { none })
}

test "asking again gets each station answered once, under the same alert" {
  sensors = "{distant_sensors(498)},{a},{b}"
  stations = List.filled_by(40, i => cdmx.replace("CDMX", "{i}"))
  var answered = List<Text>()
  while answered.size < 40 {
    reply = reply_to(drill(sensors, stations: stations[answered.size..].join(",")))
    expect reply.alert == goes_out(11.064, "B") and not reply.answers.is_empty()
    expect warnings(reply).all(warning => warning == 76.638)
    for answer in reply.answers { answered.push(answer.name) }
    expect answered.size + reply.omitted == 40
  }

  expect answered == List.filled_by(40, i => "{i}")
}

// No name takes more room in JSON.
const widest_name = "\u{1}".repeat(64)

fn crowded_drill(sensor_name: Str, stations: Str) -> Text {
  drill(a.replace(`"A"`, json.quote(sensor_name)), `"needed":1`, stations, id: widest_name)
}

const widest_station = cdmx.replace(`"CDMX"`, json.quote(widest_name))

test "the sensor's name gives way to the first answer" {
  reply = reply_to(crowded_drill(widest_name, widest_station))
  expect reply.alert == goes_out(4.653, none) and warnings(reply) == [83.049] and reply.omitted == 0
  expect reply_to(crowded_drill(widest_name, "")).alert == goes_out(4.653, widest_name)
  expect reply_to(crowded_drill(widest_name, "{widest_station},{near}")).omitted == 0
}

test "the sensor's name stays if there's just room, and never gives way to a second answer" {
  stations = "{widest_station},{widest_station.replace(`\u0001`, `\u0002`)}"
  spare = 1232 - ask(crowded_drill("A", stations)).size
  name = "A" + "\u{1}".repeat(spare / 6) + "a".repeat(spare % 6)
  datagram = crowded_drill(name, "{widest_station},{near}")
  expect ask(datagram).size == 1232
  expect reply_to(datagram).alert == goes_out(4.653, name) and reply_to(datagram).omitted == 1
  expect reply_to(crowded_drill(name + "a", stations)).alert == goes_out(4.653, none)
}

// Names of every width, since what fits depends on all three.
type Escapes = Int where 0 <= it <= 62

fn wide_name(number: Int, escapes: Escapes) -> Text { "{number}" + "\u{1}".repeat(escapes) }

test "whatever the names, asking again gets further, and the alert's time stays the same" (
  id_escapes: Escapes,
  sensor_escapes: Escapes,
  station_escapes: [Escapes; 8],
) {
  sensor_name = wide_name(0, sensor_escapes)
  sensor = a.replace(`"A"`, json.quote(sensor_name))
  names = List.filled_by(8, i => wide_name(i, station_escapes[i]))
  var done = 0
  while done < 8 {
    stations = names[done..].map(name => cdmx.replace(`"CDMX"`, json.quote(name))).join(",")
    reply = reply_to(drill(sensor, `"needed":1`, stations, id: wide_name(0, id_escapes)))
    count = reply.answers.size
    expect count > 0 and done + count + reply.omitted == 8
    expect reply.answers.map(answer => answer.name) == names[done..done + count]
    expect warnings(reply).all(warning => warning == 83.049)

    named = goes_out(4.653, sensor_name)
    shortest = Reply { ..reply, alert: named, answers: [reply.answers[0]], omitted: 7 - done }
    expect reply.alert
      == if json.encode(shortest).size <= 1232 { named } else { goes_out(4.653, none) }
    done += count
  }
}
