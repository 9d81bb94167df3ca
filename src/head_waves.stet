// What the claims mean by a head wave. This calls none of the code that it judges, so that a slip
// there can't change the rule too.
part of rays

// A head wave can run along a layer that isn't above the source and is faster than every layer over
// it, to a station that's at the critical distance or beyond.
spec fn allows_head_wave(
  layers: [Layer],
  wave: Wave,
  depth_km: Depth,
  km: Distance,
  along: Layer,
) -> Bool {
  depth_km <= along.top_km
    and is_faster_than_all_above(layers, wave, along)
    and km >= critical_km(layers, wave, depth_km, along)
}

spec fn is_faster_than_all_above(layers: [Layer], wave: Wave, along: Layer) -> Bool {
  every layer in layers {
    if layer.top_km < along.top_km { speed_of(layer, wave) < speed_of(along, wave) }
  }
}

// How far sideways a head wave moves on its way down and back up.
spec fn critical_km(layers: [Layer], wave: Wave, depth_km: Depth, along: Layer) -> F64 {
  sideways_km(down_and_up(layers, wave, depth_km, along), 1.0, speed_of(along, wave))
}

// The sum of each leg's height times its tangent, for a ray that has this sine at this speed.
spec fn sideways_km(legs: [Leg], sine: F64, speed: Speed) -> F64 {
  leg = legs.last() else return 0.0
  leg_sine = sine * (leg.speed / speed)
  leg_cosine = ((1.0 - leg_sine) * (1.0 + leg_sine)).sqrt()
  sideways_km(legs[..legs.size - 1], sine, speed) + leg.height_km * leg_sine / leg_cosine
}

spec fn down_and_up(layers: [Layer], wave: Wave, depth_km: Depth, along: Layer) -> [Leg] {
  crossings(layers, wave, depth_km, along.top_km, layers.size)
    + crossings(layers, wave, 0.0, along.top_km, layers.size)
}

// The parts of the first `count` layers that are between two depths.
spec fn crossings(
  layers: [Layer],
  wave: Wave,
  upper_km: Depth,
  lower_km: Depth,
  count: Int,
) -> [Leg] {
  if count <= 0 or count > layers.size { return [] }
  layer = layers[count - 1]
  above = crossings(layers, wave, upper_km, lower_km, count - 1)
  bottom_km = if count < layers.size { min(layers[count].top_km, lower_km) } else { lower_km }
  height_km = bottom_km - max(layer.top_km, upper_km)
  if height_km > 0.0 { above + [Leg { height_km, speed: speed_of(layer, wave) }] } else { above }
}

spec fn speed_of(layer: Layer, wave: Wave) -> Speed {
  if wave is :p { layer.p_km_s } else { layer.s_km_s }
}

// The code tests the speed of each leg, and the rule speaks of each layer. They agree because the
// way up crosses every layer above, however thin, and the way down crosses no others.
proof fn crosses_slower_layers(layers: Layers, wave: Wave, depth_km: Depth, along: Layer) {
  claim is_faster_than_all_above(layers, wave, along)
    == every leg in down_and_up(layers, wave, depth_km, along) { leg.speed < speed_of(along, wave) }

  speeds_crossed(layers, wave, depth_km, along.top_km, layers.size, speed_of(along, wave))
  speeds_crossed(layers, wave, 0.0, along.top_km, layers.size, speed_of(along, wave))
}

proof fn speeds_crossed(
  layers: Layers,
  wave: Wave,
  upper_km: Depth,
  lower_km: Depth,
  count: Int,
  speed: Speed,
) {
  require 0 <= count <= layers.size

  spec are_legs_slower = every leg in crossings(layers, wave, upper_km, lower_km, count) {
    leg.speed < speed
  }

  spec are_layers_slower = every i in 0..count {
    if layers[i].top_km < lower_km { speed_of(layers[i], wave) < speed }
  }

  claim if are_layers_slower { are_legs_slower }
  claim if upper_km == 0.0 and are_legs_slower { are_layers_slower }

  if count > 0 {
    speeds_crossed(layers, wave, upper_km, lower_km, count - 1, speed)
  }
}
