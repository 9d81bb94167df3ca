import ./samples

const epicenter = Position { lat: 16.0, lon: -99.0 }

// Returns why the sample model is refused after one change to its text.
fn complaint(from: Str, to: Str) -> Text {
  _ = json.decode_strict<Model>(samples.round_model_json.replace(from, to)) catch e { return "{e}" }
  "accepted"
}

test "a model that makes no sense is refused, with the reason" {
  expect complaint(`"top_km": 0`, `"top_km": 1`).contains("must start at a top_km of 0")
  expect complaint(`"top_km": 30`, `"top_km": 0`).contains("deeper than the one before")
  expect complaint(`"p_km_s": 6`, `"p_km_s": 6000`).contains("0.001 to 20 km/s")
  expect complaint(`"s_km_s": 3`, `"s_km_s": 0`).contains("0.001 to 20 km/s")
  expect complaint(`"s_km_s": 3`, `"s_km_s": 6`).contains("at least 1% below")
  expect complaint(`"north": 22`, `"north": 13`).contains("south < north")
  expect complaint(`"west": -106`, `"west": 106`).contains("west < east")
  expect complaint(`"max_depth_km": 100`, `"max_depth_km": -1`).contains("0 to 6371 km")
  expect not are_stacked([])
}

// In floats, 0.99 * 6 is a little less than 5.94.
test "an S speed may be exactly 1% below the P speed, but no closer" {
  expect complaint(`"s_km_s": 3`, `"s_km_s": 5.94`) == "accepted"
  expect complaint(`"s_km_s": 3`, `"s_km_s": 5.940001`).contains("at least 1% below")
  for hundredths in 1..=2000 {
    speeds = "\"p_km_s\": {hundredths}e-2, \"s_km_s\": {99 * hundredths}e-4"
    expect complaint(`"p_km_s": 6, "s_km_s": 3`, speeds) == "accepted"
  }
}

test "a layer may be slower than the one above it" {
  expect complaint(`"p_km_s": 10, "s_km_s": 5`, `"p_km_s": 4, "s_km_s": 2`) == "accepted"
}

test "a model may have 2000 layers, but no more" {
  (count, verdict) = each((2000, "accepted"), (2001, "at most 2000"), (15_000, "at most 2000"))
  deeper =
    List.filled_by(count - 2, i => `,{"p_km_s": 10, "s_km_s": 5, "top_km": ` + "{301 + i}e-1}")
  expect complaint("]", deeper.join("") + "]").contains(verdict)
}

test "the edges of the range are inside it" {
  model = samples.round_model()
  corner = Position { lat: each(14.0, 22.0), lon: each(-106.0, -92.0) }
  expect model.source_depth(corner, 0.0) == 0.0
  expect model.source_depth(corner, 100.0) == 100.0
  expect model.place_distance(corner, corner) == 0.0
}

test "a place just outside the region is refused" {
  model = samples.round_model()
  (lat, lon) = each((13.999, -99.0), (22.001, -99.0), (16.0, -106.001), (16.0, -91.999))
  expect model.source_depth(Position { lat, lon }, 10.0) fails :outside_region
  expect model.place_distance(epicenter, Position { lat, lon }) fails :outside_region
}

test "depth and distance have limits" {
  model = samples.round_model()
  expect model.source_depth(epicenter, -0.001) fails :above_surface
  expect model.source_depth(epicenter, 100.001) fails :too_deep

  // 600 km is 5.3959 degrees.
  expect model.place_distance(epicenter, Position { lat: 21.395, lon: -99.0 }) > 599.8
  expect model.place_distance(epicenter, Position { lat: 21.396, lon: -99.0 }) fails :too_far
}
