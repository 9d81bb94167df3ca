// Requests with a slip in them, as a client writes them, and how the replies point it out.
import json
import ./lookup
import ./samples

const source = `{"lat":16.35,"lon":-98.22,"depth_km":20}`
const cdmx = `{"name":"CDMX","lat":19.43,"lon":-99.13}`
const near = `{"name":"Near","lat":16.4,"lon":-98.2}`
const a = `{"name":"A","lat":16.34,"lon":-98.05}`
const b = `{"name":"B","lat":16.69,"lon":-98.41}`
const c = `{"name":"C","lat":16.6,"lon":-99}`
const outside = `{"name":"X","lat":32.51,"lon":-117.04}`
const too_far = `{"name":"Y","lat":21,"lon":-105}`

fn with_field(object: Str, name: Str, value: Str) -> Text {
  "{object.trim_suffix("}")},\"{name}\":{value}}"
}

fn with_p(place: Str, correction: Str) -> Text { with_field(place, "p_correction_s", correction) }
fn with_s(place: Str, correction: Str) -> Text { with_field(place, "s_correction_s", correction) }

fn request(stations: Str) -> Text { "\{\"source\":{source},\"stations\":[{stations}]}" }

fn drill(sensors: Str, needed: Int, wave: Str = "p", stations: Str = near) -> Text {
  alert = "\{\"sensors\":[{sensors}],\"needed\":{needed},\"wave\":\"{wave}\"}"
  with_field(request(stations), "alert", alert)
}

fn ask(datagram: [u8]) -> Text {
  reply = lookup.respond(samples.example_model(), datagram) else return "no reply"
  expect reply.size <= min(1232, 3 * datagram.size)
  reply
}

// A slip in a sensor never marks a station's answer.
fn alert_for(sensors: Str, needed: Int, wave: Str = "p") -> Text {
  reply = json.parse(ask(drill(sensors, needed, wave)))
  expect not reply.at("answers").json().contains("raised")
  reply.at("alert").json()
}

// No name takes more room in JSON.
const widest_name = json.quote("\u{1}".repeat(64))

test "the sensor's name gives way to the first answer, and the signs of a slip never do" {
  station = with_p(near, "4").replace(`"Near"`, widest_name)
  sensor = with_p(a, "-5").replace(`"A"`, widest_name)
  expect ask(with_field(drill("{sensor},{outside}", 1, stations: station), "id", widest_name))
    == `{"status":"ok","id":`
      + widest_name
      + `,"alert":{"status":"ok","at":0.000,"skipped":1,"first_outside":1,"raised":1},`
      + `"answers":[{"status":"ok","name":`
      + widest_name
      + `,"km":5.955,"p":7.598,"s":7.598,"gap":0.000,"raised":true,"warning":7.598}],"omitted":0}`
}

// Names of every width, since what fits depends on all of them.
type Escapes = Int where 0 <= it <= 63

fn wide_name(number: Int, escapes: Escapes) -> Text {
  json.quote("{number}" + "\u{1}".repeat(escapes))
}

test "whatever the names, every reply keeps its marks, and asking again gets further" (
  id_escapes: Escapes,
  sensor_escapes: Escapes,
  station_escapes: [Escapes; 8],
) {
  sensor = with_p(a, "-5").replace(`"A"`, wide_name(0, sensor_escapes))
  stations = List.filled_by(8, i => {
    with_p(near, "4").replace(`"Near"`, wide_name(i, station_escapes[i]))
  })

  var done = 0
  while done < 8 {
    datagram = drill("{sensor},{outside}", 1, stations: stations[done..].join(","))
    reply = ask(with_field(datagram, "id", wide_name(0, id_escapes)))
    expect reply.contains(`"skipped":1,"first_outside":1,"raised":1},`)

    count = reply.count(`"gap":0.000,"raised":true,"warning":7.598}`)
    expect count > 0 and done + count + json.parse(reply).at("omitted").int() == 8
    done += count
  }
}
