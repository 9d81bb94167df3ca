// What the claims mean by a wave's time at a place, for stations and sensors alike.
part of timing

pub spec fn Quake.reaches(self, place: Place) -> Bool {
  @model.is_in_range(@epicenter, place.position)
}

// The time of the earliest path that the model allows, which is what `first_arrival` claims to be.
pub spec fn Quake.model_time(self, place: Place, wave: Wave) -> Seconds {
  @time_from_scratch(place, wave) else 0
}

// Only claims call this, so it keeps no paths. Every distance on Earth is a Distance, so it never
// returns none. But unless it's optional, the prover asks for a proof that timing a path can't
// panic.
fn Quake.time_from_scratch(self, place: Place, wave: Wave) -> Seconds? {
  km = try Distance.of(@epicenter.km_to(place.position))
  Paths(@model.layers, wave, @depth_km).first_arrival(km)
}

// The model's time plus the place's correction for that wave.
pub spec fn Quake.plain_sum(self, place: Place, wave: Wave) -> Seconds {
  @model_time(place, wave) + if wave is :p { place.corrections.p } else { place.corrections.s }
}

// The time that's shown for a station at this place.
pub spec fn Quake.shown_time(self, place: Place, wave: Wave) -> Seconds {
  (p, s) = place.corrections.applied_to(@model_time(place, :p), @model_time(place, :s))
  if wave is :p { p } else { s }
}

// It's the time that's shown, which is the plain sum unless it's marked, and then is later.
pub spec fn Quake.is_time_at(self, place: Place, wave: Wave, time: CorrectedTime) -> Bool {
  sum = @plain_sum(place, wave)
  time.seconds == @shown_time(place, wave)
    and if time.is_raised { time.seconds > sum } else { time.seconds == sum }
}

// The claims speak of places, so this ties a place's corrections to the fields that they came from.
pub proof fn places_keep_their_corrections(station: Station, sensor: Sensor) {
  claim station.place().corrections.p == station.p_correction_s.seconds
  claim station.place().corrections.s == station.s_correction_s.seconds
  claim sensor.place().corrections.p == sensor.p_correction_s.seconds
  claim sensor.place().corrections.s == sensor.s_correction_s.seconds
}
