import ./samples

// Each row is a layer's top and its fast speed. Its slow speed is half of that.
fn ground(rows: [(Depth, Speed)]) -> Layers {
  rows.map(((top_km, speed)) => Layer { top_km, p_km_s: speed, s_km_s: speed / 2.0 })
}

test "in one layer, the direct path is a straight line" {
  layers = samples.model().layers
  expect direct_time(layers, :p, 18.0, 24.0) == 5.0
  expect direct_time(layers, :s, 18.0, 24.0) == 10.0
}

test "a source at the surface sends its wave along the surface" {
  layers = samples.model().layers
  expect direct_time(layers, :p, each(0.0, 1e-300, 1e-9), 600.0) == 100.0
  expect direct_time(layers, :p, 0.0, 0.0) == 0.0
}

test "a station at the epicenter gets the vertical ray" {
  expect direct_time(samples.model().layers, :p, 50.0, 0.0) == 7.0
}

// The sines are 3/5 and 4/5, so the legs are 3-4-5 triangles: 15 km at 3 km/s, and 20 km at 4 km/s.
test "the direct path bends at a boundary, whichever layer is faster" {
  expect direct_time(ground([(0.0, 3.0), (12.0, 4.0)]), :p, 24.0, 25.0) == 10.0
  expect direct_time(ground([(0.0, 4.0), (12.0, 3.0)]), :p, 24.0, 25.0) == 10.0
}

// It runs for 577.5 km at 10 km/s, and then climbs for 37.5 km at 6 km/s.
test "a ray from just inside a fast layer skims its top" {
  expect direct_time(samples.model().layers, :p, 30.000_000_000_001, 600.0) == 64.0
}
