// Checks the arrivals against a slow model that knows only Fermat's principle: the first wave takes
// the quickest route. It has no Snell's law, critical distance or rule about which layers carry a
// head wave, and shares no code with src/rays.stet.
import ./model { Layer, Layers }
import ./rays { Paths, Wave }

// A straight piece of a route.
data Segment { height: F64, width: F64 = 0.0, speed: F64 }

fn Segment.seconds(self, extra_width: F64 = 0.0) -> F64 {
  @height.hypot(@width + extra_width) / @speed
}

// Moves width from one segment to another while that saves time, in ever smaller steps.
fn quickest(take route: List<Segment>, km: F64) -> F64 {
  route[0].width = km
  var step = km
  while step > 1e-11 {
    var has_improved = false
    for from in 0..route.size {
      for to in 0..route.size {
        if from == to or route[from].width < step { continue }
        before = route[from].seconds() + route[to].seconds()
        after = route[from].seconds(-step) + route[to].seconds(step)
        if after < before * (1.0 - 1e-14) {
          route[from].width -= step
          route[to].width += step
          has_improved = true
        }
      }
    }

    if not has_improved { step /= 2.0 }
  }

  route.sum(segment => segment.seconds())
}

// Tries turning back at the source and at every boundary below it, where a route may also run
// level.
fn quickest_of_all(layers: [Layer], wave: Wave, depth: F64, km: F64) -> F64 {
  var route = List<Segment>(), best = F64.infinity()
  for i, layer in layers {
    top = layer.top_km
    speed = if wave is :p { layer.p_km_s } else { layer.s_km_s }
    if top >= depth {
      best = min(best, quickest(route + [Segment { height: 0.0, speed }], km))
    }

    bottom = if i == layers.size - 1 { max(top, depth) } else { layers[i + 1].top_km }
    if top < depth <= bottom {
      best = min(best, quickest(route + [Segment { height: depth - top, speed }], km))
    }

    route.push(Segment { height: bottom - top, speed })
    if bottom > depth {
      route.push(Segment { height: bottom - max(top, depth), speed })
    }
  }

  best
}

// The ground is a stack of slabs, with thicknesses in kilometers and speeds in halves of a km/s.
// Small ranges often give equal speeds, slow layers under fast ones, and sources on a boundary.
type Thickness = Int where 1 <= it <= 12
type SlowSpeed = Int where 1 <= it <= 8
type SpeedLead = Int where 1 <= it <= 6
type SlabCount = Int where 1 <= it <= 5
type SourceDepth = Int where 0 <= it <= 70
type Meters = Int where 0 <= it <= 600_000
data Slab { thickness: Thickness, slow: SlowSpeed, lead: SpeedLead }

fn Slab.speed(self, wave: Wave) -> F64 {
  F64(if wave is :p { @slow + @lead } else { @slow }) / 2.0
}

fn layers_of(slabs: [Slab]) -> Layers {
  List.filled_by(slabs.size, i => Layer {
    top_km: F64(slabs[..i].sum(slab => slab.thickness)),
    p_km_s: slabs[i].speed(:p),
    s_km_s: slabs[i].speed(:s),
  })
}

test "the first arrival is the quickest route, to the nearest millisecond" (
  stack: [Slab; 5],
  count: SlabCount,
  depth: SourceDepth,
  meters: Meters,
  wave: Wave,
) {
  layers = layers_of(stack[..count])
  for km in [0.0, 3.0, 10.0, 30.0, 100.0, F64(meters) / 1000.0] {
    time = Paths(layers, wave, F64(depth)).first_arrival(km)
    expect (F64(time) - quickest_of_all(layers, wave, F64(depth), km)).abs() <= 0.000_501
  }
}

test "the slow wave never comes first, and neither comes sooner to a station farther away" (
  stack: [Slab; 5],
  depth: SourceDepth,
  meters: Meters,
) {
  layers = layers_of(stack)
  km = F64(meters) / 1000.0
  p = Paths(layers, :p, F64(depth)).first_arrival(km)
  s = Paths(layers, :s, F64(depth)).first_arrival(km)
  expect 0 <= p <= s
  expect p <= Paths(layers, :p, F64(depth)).first_arrival(km + 1.0)
  expect s <= Paths(layers, :s, F64(depth)).first_arrival(km + 1.0)
}

// Harsh ground has what a model may hold but round numbers never show: layers as thin as a float
// allows, speeds that differ in their last bit, and the ends of each range.
type Bed { thickness: BedThickness, contrast: Contrast, ratio: SpeedRatio }

table BedThickness | km: F64 {
  one_bit          | 0.0
  nanometer        | 1e-12
  millimeter       | 1e-6
  meter            | 1e-3
  sediment         | 0.317
  crust            | 33.3
  mantle           | 1270.9
}

// A bed's P speed is that of the one above, times this.
table Contrast   | factor: F64 {
  same           | 1.0
  bit_faster     | 1.0 + 2.3e-16
  bit_slower     | 1.0 - 2.3e-16
  barely_faster  | 1.0 + 1e-11
  barely_slower  | 1.0 - 1e-11
  faintly_faster | 1.0 + 1e-6
  little_faster  | 1.003
  faster         | 1.37
  slower         | 0.61
  fastest        | 1e5
  slowest        | 1e-5
}

// A bed's S speed is its P speed, times this.
table SpeedRatio | factor: F64 {
  closest        | 0.99
  nearly_closest | 0.989_999
  usual          | 0.577
  least          | 1e-5
}

// How far the source is below a boundary.
table Offset  | km: F64 {
  on_it       | 0.0
  just_above  | -1e-12
  just_below  | 1e-12
  meter_above | -1e-3
  meter_below | 1e-3
  well_below  | 14.9
  deepest     | 6371.0
}

type MetersPerSecond = Int where 1 <= it <= 20_000
type Boundary = Int where 0 <= it <= 4
type AnyMeters = Int where 0 <= it <= 20_016_000

data HarshGround {
  beds: [Bed; 5],
  count: SlabCount,
  surface_speed: MetersPerSecond,
  boundary: Boundary,
  offset: Offset,
  meters: AnyMeters,
}

fn HarshGround.layers(self) -> Layers {
  var layers = List<Layer>(), top_km = 0.0, p_km_s = F64(@surface_speed) / 1000.0
  for bed in @beds[..@count] {
    p_km_s = (p_km_s * bed.contrast.factor).clamp(0.001 / 0.99, 20.0)
    layers.push(Layer { top_km, p_km_s, s_km_s: max(p_km_s * bed.ratio.factor, 0.001) })
    top_km = max(top_km + bed.thickness.km, F64.from_bits(top_km.bits() + 1))
  }

  layers
}

fn HarshGround.depth_km(self) -> F64 {
  (@layers()[@boundary % @count].top_km + @offset.km).clamp(0.0, 6371.0)
}

fn HarshGround.distances(self) -> List<F64> {
  [0.0, 1e-9, 0.002, 0.7, 41.3, 587.1, 20_016.0, F64(@meters) / 1000.0]
}

test "in harsh ground too, the first arrival is the quickest route" (
  ground: HarshGround,
  wave: Wave,
) {
  (layers, depth_km) = (ground.layers(), ground.depth_km())
  for km in ground.distances() {
    time = Paths(layers, wave, depth_km).first_arrival(km)
    expect (F64(time) - quickest_of_all(layers, wave, depth_km, km)).abs() <= 0.000_501
  }
}

// Each route takes the slow wave at least 1/0.99 times as long, and each time is then rounded.
test "in harsh ground too, the slow wave never comes first" (ground: HarshGround) {
  (layers, depth_km) = (ground.layers(), ground.depth_km())
  for km in ground.distances() {
    p = Paths(layers, :p, depth_km).first_arrival(km)
    s = Paths(layers, :s, depth_km).first_arrival(km)
    expect 0 <= p <= s
    expect F64(p) <= 0.99 * F64(s) + 0.001
  }
}
