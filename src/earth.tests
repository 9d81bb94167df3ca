type Latitude = Int where -90 <= it <= 90
type Longitude = Int where -180 <= it <= 180

fn km(lat: F64, lon: F64, other_lat: F64, other_lon: F64) -> Text {
  Position { lat, lon }.km_to(Position { lat: other_lat, lon: other_lon }).to_fixed(3)
}

// A degree of a great circle is 6371 * pi / 180 km.
expect km(16.0, -99.0, 17.0, -99.0) == "111.195"
expect km(0.0, 179.5, 0.0, -179.5) == "111.195"
expect km(19.43, -99.13, 19.43, -99.13) == "0.000"
expect km(12.0, -99.0, -12.0, 81.0) == "20015.087"

fn unit_vector(position: Position) -> [F64; 3] {
  lat = position.lat.to_radians()
  lon = position.lon.to_radians()
  [lat.cos() * lon.cos(), lat.cos() * lon.sin(), lat.sin()]
}

test "a distance agrees with the angle between two vectors" (
  lat: Latitude,
  lon: Longitude,
  other_lat: Latitude,
  other_lon: Longitude,
) {
  from = Position { lat: F64(lat), lon: F64(lon) }
  to = Position { lat: F64(other_lat), lon: F64(other_lon) }
  (a, b) = (unit_vector(from), unit_vector(to))
  cosine = a[0] * b[0] + a[1] * b[1] + a[2] * b[2]
  expect ((from.km_to(to) / 6371.0).cos() - cosine).abs() < 1e-12
}
