// Places on the Earth, which is taken to be a sphere.

const radius_km = 6371.0

// In degrees. North and east are positive.
pub data Position { lat: F64, lon: F64 }

// Returns the distance along the surface, by the haversine formula.
pub fn Position.km_to(self, other: Position) -> F64 {
  lat = @lat.to_radians()
  other_lat = other.lat.to_radians()
  lon_change = (other.lon - @lon).to_radians()
  share = haversine(other_lat - lat) + lat.cos() * other_lat.cos() * haversine(lon_change)

  // Rounding can take the share just past 1, for places on opposite sides of the Earth.
  2.0 * radius_km * min(share, 1.0).sqrt().asin()
}

fn haversine(angle: F64) -> F64 { (angle / 2.0).sin().powi(2) }
