import ./samples

// Each row is a layer's top and its fast speed. Its slow speed is half of that.
fn ground(rows: [(Depth, Speed)]) -> Layers {
  rows.map(((top_km, speed)) => Layer { top_km, p_km_s: speed, s_km_s: speed / 2.0 })
}

test "in one layer, the direct path is a straight line" {
  layers = samples.round_model().layers
  expect direct_time(layers, :p, 18.0, 24.0) == 5.0
  expect direct_time(layers, :s, 18.0, 24.0) == 10.0
}

test "a source at the surface sends its wave along the surface" {
  layers = samples.round_model().layers
  expect direct_time(layers, :p, each(0.0, 1e-300, 1e-9), 600.0) == 100.0
  expect direct_time(layers, :p, 0.0, 0.0) == 0.0
}

test "a station at the epicenter gets the vertical ray" {
  expect direct_time(samples.round_model().layers, :p, 50.0, 0.0) == 7.0
}

// The sines are 3/5 and 4/5, so the legs are 3-4-5 triangles: 15 km at 3 km/s, and 20 km at 4 km/s.
test "the direct path bends at a boundary, whichever layer is faster" {
  expect direct_time(ground([(0.0, 3.0), (12.0, 4.0)]), :p, 24.0, 25.0) == 10.0
  expect direct_time(ground([(0.0, 4.0), (12.0, 3.0)]), :p, 24.0, 25.0) == 10.0
}

// It runs for 577.5 km at 10 km/s, and then climbs for 37.5 km at 6 km/s.
test "a ray from just inside a fast layer skims its top" {
  expect direct_time(samples.round_model().layers, :p, 30.000_000_000_001, 600.0) == 64.0
}

// From 12 km down, the head wave crosses 48 km of crust, which takes it 36 km sideways. So it
// arrives after km / 10 + 6.4 seconds.
test "the head wave starts at its critical distance, and later overtakes the direct one" {
  layers = samples.round_model().layers
  expect Paths(layers, :p, 12.0).head_wave_time(1, 35.99) is none
  expect Paths(layers, :p, 12.0).head_wave_time(1, 36.01) == 10.001
  expect Paths(layers, :p, 12.0).first_arrival(90.0) == 15.133
  expect Paths(layers, :p, 12.0).first_arrival(100.0) == 16.4
  expect Paths(layers, :s, 12.0).first_arrival(100.0) == 32.8
}

// The head wave's formula would say 4 s, which is sooner than a wave can rise through the crust.
test "a head wave doesn't count before its critical distance" {
  expect Paths(samples.round_model().layers, :p, 30.0).first_arrival(0.0) == 5.0
}

test "the time doesn't jump as the source crosses a boundary" {
  depth_km: Depth = each(29.999_999, 30.0, 30.000_001)
  expect Paths(samples.round_model().layers, :p, depth_km).first_arrival(600.0) == 64.0
}

test "no head wave runs along a layer unless it's faster than all those above" {
  layers = ground([(0.0, 6.0), (10.0, 4.0), (20.0, each(5.0, 6.0))])
  expect Paths(layers, :p, each(5.0, 15.0)).head_wave_time(2, 600.0) is none
  expect Paths(layers, :p, 5.0).head_wave_time(1, 600.0) is none
}

test "the two waves can take different paths" {
  layers: Layers = [
    Layer { top_km: 0.0, p_km_s: 6.0, s_km_s: 3.0 },
    Layer { top_km: 30.0, p_km_s: 10.0, s_km_s: 2.0 },
  ]
  expect Paths(layers, :p, 0.0).first_arrival(600.0) == 68.0
  expect Paths(layers, :s, 0.0).first_arrival(600.0) == 200.0
}
