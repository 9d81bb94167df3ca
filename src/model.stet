// The operator's model of the ground, and the range in which it holds.
import json { Json }
import ./earth { Position }

// These are the Earth's own limits: its radius, and half the way around it.
pub type Depth = F64 where 0.0 <= it <= 6371.0, "must be 0 to 6371 km"
pub type Distance = F64 where 0.0 <= it <= 20_016.0, "must be 0 to 20016 km"

// Wider than any real ground needs, but it catches a speed that was given in meters per second.
pub type Speed = F64 where 0.001 <= it <= 20.0, "must be 0.001 to 20 km/s"

// This is 99%, with a margin for rounding, since in floats 0.99 * 6 is less than 5.94.
const max_speed_ratio = 0.99 + 1e-15

// A layer reaches down to the top of the next one, and the last has no bottom.
pub data Layer { top_km: Depth, p_km_s: Speed, s_km_s: Speed }
  where s_km_s <= max_speed_ratio * p_km_s, "must have an s_km_s at least 1% below its p_km_s"

// A request's work grows with the square of the number of layers. With the most that's allowed, the
// largest drill takes under five seconds, and a request is stopped after ten.
pub type Layers = List<Layer>
  where it.size <= 2000, "must have at most 2000 layers",
    are_stacked(it), "must start at a top_km of 0, and each be deeper than the one before"

fn are_stacked(layers: [Layer]) -> Bool {
  layers.size > 0
    and layers[0].top_km == 0.0
    and every i in 1..layers.size { layers[i - 1].top_km < layers[i].top_km }
}

pub data Region { south: F64, north: F64, west: F64, east: F64 }
  where -90.0 <= south < north <= 90.0 and -180.0 <= west < east <= 180.0,
    "must have -90 <= south < north <= 90 and -180 <= west < east <= 180"

pub data Model is Json {
  region: Region,
  max_depth_km: Depth,
  max_distance_km: Distance,  // from the epicenter to a station or a sensor
  layers: Layers,
}

pub type OutOfRange = outside_region | above_surface | too_deep | too_far

pub fn Region.contains(self, position: Position) -> Bool {
  @south <= position.lat <= @north and @west <= position.lon <= @east
}

// The model's range, as the claims state it. A place is covered if it's in the region, and is in
// range if it's also near enough to the epicenter.
pub spec fn Model.covers_place(self, place: Position) -> Bool {
  place.lat >= @region.south
    and place.lat <= @region.north
    and place.lon >= @region.west
    and place.lon <= @region.east
}

pub spec fn Model.covers_source(self, epicenter: Position, depth_km: F64) -> Bool {
  @covers_place(epicenter) and 0.0 <= depth_km <= @max_depth_km
}

pub spec fn Model.is_in_range(self, epicenter: Position, place: Position) -> Bool {
  @covers_place(place) and epicenter.km_to(place) <= @max_distance_km
}

pub spec fn Model.is_true_of_source(
  self,
  reason: OutOfRange,
  epicenter: Position,
  depth_km: F64,
) -> Bool {
  match reason {
    :outside_region => not @covers_place(epicenter)
    :above_surface => depth_km < 0.0
    :too_deep => not depth_km <= @max_depth_km
    :too_far => false
  }
}

pub spec fn Model.is_true_of_place(
  self,
  reason: OutOfRange,
  epicenter: Position,
  place: Position,
) -> Bool {
  match reason {
    :outside_region => not @covers_place(place)
    :too_far => not epicenter.km_to(place) <= @max_distance_km
    :above_surface | :too_deep => false
  }
}

// Returns the depth of a source that's in range.
pub fn Model.source_depth(self, epicenter: Position, depth_km: F64) -> Depth fails OutOfRange {
  claim succeeds == @covers_source(epicenter, depth_km)
  claim if succeeds { identical(result, depth_km) }

  if not @region.contains(epicenter) { fail :outside_region }
  if depth_km < 0.0 { fail :above_surface }
  if depth_km <= @max_depth_km { depth_km } else { fail :too_deep }
}

// Returns the distance to a station or a sensor that's in range.
pub fn Model.place_distance(self, epicenter: Position, place: Position) -> Distance
    fails OutOfRange {
  claim succeeds == @is_in_range(epicenter, place)
  claim if succeeds { identical(result, epicenter.km_to(place)) }

  if not @region.contains(place) { fail :outside_region }
  km = epicenter.km_to(place)
  if km <= @max_distance_km { km } else { fail :too_far }
}
