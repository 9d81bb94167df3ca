// That an answer is worked out from what the request gave. The paths' own times are tested in
// ../rays.tests and ../fermat.tests.
import json
import ../model { Model }
import ../samples { request, round_model_json }
import ./client { ask }

// A place in the round model's region, in millionths of a degree from its southwest corner.
type Northing = Int where 0 <= it <= 8_000_000
type Easting = Int where 0 <= it <= 14_000_000
data Spot { northing: Northing, easting: Easting }

type DepthMeters = Int where 0 <= it <= 100_000

fn Spot.lat(self) -> F64 { 14.0 + F64(@northing) / 1e6 }
fn Spot.lon(self) -> F64 { -106.0 + F64(@easting) / 1e6 }
fn Spot.fields(self) -> Text { "\"lat\":{@lat()},\"lon\":{@lon()}" }

// By Vincenty's formula for a sphere, which shares nothing with src/earth.stet.
fn Spot.km_to(self, other: Spot) -> F64 {
  (from, to) = (@lat().to_radians(), other.lat().to_radians())
  turn = (other.lon() - @lon()).to_radians()
  east = to.cos() * turn.sin()
  north = from.cos() * to.sin() - from.sin() * to.cos() * turn.cos()
  up = from.sin() * to.sin() + from.cos() * to.cos() * turn.cos()
  6371.0 * east.hypot(north).atan2(up)
}

// In uniform ground each wave takes the straight line.
test "an answer is for the very places and depth that the request gave" (
  epicenter: Spot,
  depth: DepthMeters,
  station: Spot,
) {
  uniform = round_model_json
    .replace(`"max_distance_km": 600`, `"max_distance_km": 2000`)
    .replace(`10, "s_km_s": 5`, `6, "s_km_s": 3`)
  depth_km = F64(depth) / 1000.0
  datagram = request(
    "\{\"name\":\"A\",{station.fields()}}",
    "drill",
    "\{{epicenter.fields()},\"depth_km\":{depth_km}}",
  )
  reply = json.parse(ask(datagram, json.decode<Model>(uniform)))
  answer = reply.at("answers").item(0)

  km = epicenter.km_to(station)
  expect (answer.at("km").float() - km).abs() <= 0.000_501
  expect (answer.at("p").float() - km.hypot(depth_km) / 6.0).abs() <= 0.000_501
  expect (answer.at("s").float() - km.hypot(depth_km) / 3.0).abs() <= 0.000_501
}
