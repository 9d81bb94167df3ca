// That costly work is skipped. The times themselves are tested in requests/.
import ./corrections { Corrections }
import ./samples { Site, example_model }

fn found_paths(timer: Timer) -> (Bool, Bool) {
  (timer.p_paths is not none, timer.s_paths is not none)
}

fn place_at(site: Site, corrections: Corrections) -> Place {
  Place { position: Position { lat: site.lat, lon: site.lon }, corrections }
}

test "no paths are found for a place that's out of range" {
  model = example_model()
  var timer = Timer(samples.example_quake(model))
  place = place_at(each(Site.outside, :too_far), Corrections { p: 4, s: 0 })
  expect timer.times_at(place) fails _
  expect timer.time_at(place, each(Wave.all)) fails _
  expect found_paths(timer) == (false, false)
}

test "timing the fast wave doesn't find the slow one's paths" {
  model = example_model()
  var timer = Timer(samples.example_quake(model))
  expect timer.time_at(place_at(:a, Corrections { p: 4, s: 0 }), :p).seconds == 8.653
  expect found_paths(timer) == (true, false)
}

test "timing the slow wave finds the fast one's paths only if corrections could swap the two" {
  model = example_model()
  var timer = Timer(samples.example_quake(model))
  expect timer.time_at(place_at(:a, Corrections { p: 4, s: 4 }), :s).seconds == 12.145
  expect found_paths(timer) == (false, true)

  expect timer.time_at(place_at(:a, Corrections { p: 4, s: 0 }), :s).seconds == 8.653
  expect found_paths(timer) == (true, true)
}
