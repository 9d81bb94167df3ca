// How long a wave takes to get from a source to a point on the surface, through flat layers.
import ./model { Depth, Distance, Layer, Layers, Speed }

part head_waves

// Each halves the range of the sine, which is then known to about 1e-15.
const bisection_steps = 50

pub type Wave = p | s
pub type Seconds = Decimal(3)

// One crossing of a layer, or of the part of it that's above or below the source.
data Leg { height_km: F64, speed: Speed }

// By Snell's law, the sine of a ray's angle from the vertical is in proportion to the speed of the
// rock that it's in. So its sine at one speed gives its direction in every layer.
data Ray { sine: F64, at_speed: Speed }

// A path that drops to the top of a layer, runs along it and climbs to the surface. It reaches only
// the places that are at its critical distance or beyond.
data HeadWave { ray: Ray, critical_km: F64, crossing_s: F64 }

// The paths that one wave can take from a source. The work of finding them grows with the square of
// the number of layers, so they're found once, and not for each place.
pub type Paths { layers: Layers, wave: Wave, depth_km: Depth, head_waves: List<HeadWave?> }
  claim @head_waves.size == @layers.size
  claim every i, layer in @layers {
    identical(@head_waves[i], head_wave_along(@layers, @wave, @depth_km, layer))
  }

fn speed_in(layer: Layer, wave: Wave) -> Speed {
  match wave {
    :p => layer.p_km_s
    :s => layer.s_km_s
  }
}

// Returns a leg for each layer that has some thickness between the two depths.
fn legs_between(layers: [Layer], wave: Wave, upper_km: Depth, lower_km: Depth) -> List<Leg> {
  claim identical(result, crossings(layers, wave, upper_km, lower_km, layers.size))

  var legs = List<Leg>()
  for i, layer in layers {
    bottom_km = if layers.get(i + 1) is some(next) { min(next.top_km, lower_km) } else { lower_km }
    height_km = bottom_km - max(layer.top_km, upper_km)
    if height_km > 0.0 { legs.push(Leg { height_km, speed: speed_in(layer, wave) }) }
  }

  legs
}

fn Ray.sine_in(self, leg: Leg) -> F64 { @sine * (leg.speed / @at_speed) }

fn Ray.cosine_in(self, leg: Leg) -> F64 {
  sine = @sine_in(leg)
  ((1.0 - sine) * (1.0 + sine)).sqrt()
}

// Returns how far sideways the ray moves as it crosses the legs.
fn Ray.reach_km(self, legs: [Leg]) -> F64 {
  claim identical(result, sideways_km(legs, @sine, @at_speed))

  legs.sum(leg => leg.height_km * @sine_in(leg) / @cosine_in(leg))
}

// Returns the part of the ray's time that's due to crossing the legs.
fn Ray.crossing_s(self, legs: [Leg]) -> F64 {
  legs.sum(leg => leg.height_km * @cosine_in(leg) / leg.speed)
}

// Adds the time that's due to moving sideways to the time that's due to crossing the legs. Unlike a
// sum of each leg's length over its speed, this stays accurate for a ray that's almost horizontal,
// where the smallest change of the sine moves the reach a long way.
fn Ray.travel_time(self, crossing_s: F64, km: Distance) -> Seconds {
  sideways = km * @sine / @at_speed
  Seconds.from_float(sideways + crossing_s, :half_even)
    else panic("the ranges of depths, distances and speeds keep a time small")
}

// Returns the time of the ray that climbs from the source to the station, bending at each boundary.
fn direct_time(layers: Layers, wave: Wave, depth_km: Depth, km: Distance) -> Seconds {
  legs = legs_between(layers, wave, 0.0, depth_km)
  fastest = legs.max_by(leg => leg.speed) else {
    // The source is at the surface, so the ray runs along it.
    return Ray { sine: 1.0, at_speed: speed_in(layers[0], wave) }.travel_time(0.0, km)
  }

  // The reach grows from 0 without limit, as the sine in the fastest layer goes from 0 to 1.
  var low = 0.0, high = 1.0
  for _ in 0..bisection_steps {
    ray = Ray { sine: (low + high) / 2.0, at_speed: fastest.speed }
    if ray.reach_km(legs) <= km { low = ray.sine } else { high = ray.sine }
  }

  ray = Ray { sine: low, at_speed: fastest.speed }
  ray.travel_time(ray.crossing_s(legs), km)
}

// Returns none if the model allows no head wave along this layer, at any distance.
fn head_wave_along(layers: Layers, wave: Wave, depth_km: Depth, along: Layer) -> HeadWave? {
  claim (result is not none)
    == (depth_km <= along.top_km and is_faster_than_all_above(layers, wave, along))
  claim if result is some(path) {
    identical(path.critical_km, critical_km(layers, wave, depth_km, along))
  }

  if along.top_km < depth_km { return none }
  down = legs_between(layers, wave, depth_km, along.top_km)
  up = legs_between(layers, wave, 0.0, along.top_km)
  legs = down + up

  // A ray that's horizontal in this layer can only cross slower ones.
  ray = Ray { sine: 1.0, at_speed: speed_in(along, wave) }
  proof crosses_slower_layers(layers, wave, depth_km, along)
  if legs.any(leg => leg.speed >= ray.at_speed) { return none }

  HeadWave { ray, critical_km: ray.reach_km(legs), crossing_s: ray.crossing_s(legs) }
}

pub fn Paths.new(layers: Layers, wave: Wave, depth_km: Depth) -> Paths {
  claim identical((result.layers, result.wave, result.depth_km), (layers, wave, depth_km))

  head_waves = layers.map(layer => head_wave_along(layers, wave, depth_km, layer))
  Paths { layers, wave, depth_km, head_waves }
}

// Returns the time of the head wave along one layer, or none if the model doesn't allow that path.
fn Paths.head_wave_time(self, along: Size, km: Distance) -> Seconds? {
  require along < @layers.size
  claim (result is not none) == allows_head_wave(@layers, @wave, @depth_km, km, @layers[along])

  path = try @head_waves[along]

  // Nearer than the critical distance, the formula would give a time that no wave can achieve.
  if km >= path.critical_km { path.ray.travel_time(path.crossing_s, km) } else { none }
}

// Returns the time of the earliest path that the model allows.
pub fn Paths.first_arrival(self, km: Distance) -> Seconds {
  // No allowed path is earlier.
  claim result <= direct_time(@layers, @wave, @depth_km, km)
  claim every i, layer in @layers {
    if allows_head_wave(@layers, @wave, @depth_km, km, layer) {
      @head_wave_time(i, km) is some(time) and result <= time
    }
  }

  // And it's the time of one of them.
  claim result == direct_time(@layers, @wave, @depth_km, km) or any i, layer in @layers {
    allows_head_wave(@layers, @wave, @depth_km, km, layer) and @head_wave_time(i, km) == result
  }

  var earliest = direct_time(@layers, @wave, @depth_km, km)
  for i in 0..@layers.size {
    if @head_wave_time(i, km) is some(time) { earliest = min(earliest, time) }
  }

  earliest
}
