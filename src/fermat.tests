// Checks the arrivals against a slow model that knows only Fermat's principle: the first wave takes
// the quickest route. It has no Snell's law, critical distance or rule about which layers carry a
// head wave, and shares no code with src/rays.stet.
import ./model { Layer, Layers }
import ./rays { Wave }

// A straight piece of a route.
data Segment { height: F64, width: F64 = 0.0, speed: F64 }

fn Segment.seconds(self, extra_width: F64 = 0.0) -> F64 {
  @height.hypot(@width + extra_width) / @speed
}

// Moves width from one segment to another while that saves time, in ever smaller steps.
fn quickest(take route: List<Segment>, km: F64) -> F64 {
  route[0].width = km
  var step = km
  while step > 1e-7 {
    var has_improved = false
    for from in 0..route.size {
      for to in 0..route.size {
        if from == to or route[from].width < step { continue }
        before = route[from].seconds() + route[to].seconds()
        after = route[from].seconds(-step) + route[to].seconds(step)
        if after < before * (1.0 - 1e-14) {
          route[from].width -= step
          route[to].width += step
          has_improved = true
        }
      }
    }

    if not has_improved { step /= 2.0 }
  }

  route.sum(segment => segment.seconds())
}

// The ground is a stack of slabs, with thicknesses in kilometers and speeds in halves of a km/s.
// Small ranges often give equal speeds, slow layers under fast ones, and sources on a boundary.
type Thickness = Int where 1 <= it <= 12
type SlowSpeed = Int where 1 <= it <= 8
type SpeedLead = Int where 1 <= it <= 6
type SlabCount = Int where 1 <= it <= 5
type SourceDepth = Int where 0 <= it <= 70
type Meters = Int where 0 <= it <= 600_000
data Slab { thickness: Thickness, slow: SlowSpeed, lead: SpeedLead }

fn Slab.speed(self, wave: Wave) -> F64 {
  F64(if wave is :p { @slow + @lead } else { @slow }) / 2.0
}

// Tries turning back at the source and at every boundary below it, where a route may also run
// level.
fn quickest_of_all(slabs: [Slab], wave: Wave, depth: Int, km: F64) -> F64 {
  var route = List<Segment>(), top = 0, best = F64.infinity()
  for i, slab in slabs {
    speed = slab.speed(wave)
    if top >= depth {
      best = min(best, quickest(route + [Segment { height: 0.0, speed }], km))
    }

    bottom = if i == slabs.size - 1 { max(top, depth) } else { top + slab.thickness }
    if top < depth <= bottom {
      best = min(best, quickest(route + [Segment { height: F64(depth - top), speed }], km))
    }

    route.push(Segment { height: F64(bottom - top), speed })
    if bottom > depth {
      route.push(Segment { height: F64(bottom - max(top, depth)), speed })
    }

    top = bottom
  }

  best
}

fn layers_of(slabs: [Slab]) -> Layers {
  List.filled_by(slabs.size, i => Layer {
    top_km: F64(slabs[..i].sum(slab => slab.thickness)),
    p_km_s: slabs[i].speed(:p),
    s_km_s: slabs[i].speed(:s),
  })
}

test "the first arrival is the quickest route, to the nearest millisecond" (
  stack: [Slab; 5],
  count: SlabCount,
  depth: SourceDepth,
  meters: Meters,
  wave: Wave,
) {
  slabs = stack[..count]
  for km in [0.0, 3.0, 10.0, 30.0, 100.0, F64(meters) / 1000.0] {
    time = rays.first_arrival(layers_of(slabs), wave, F64(depth), km)
    expect (F64(time) - quickest_of_all(slabs, wave, depth, km)).abs() <= 0.000_501
  }
}

test "the slow wave never comes first, and neither comes sooner to a station farther away" (
  stack: [Slab; 5],
  depth: SourceDepth,
  meters: Meters,
) {
  layers = layers_of(stack)
  km = F64(meters) / 1000.0
  p = rays.first_arrival(layers, :p, F64(depth), km)
  s = rays.first_arrival(layers, :s, F64(depth), km)
  expect 0 <= p <= s
  expect p <= rays.first_arrival(layers, :p, F64(depth), km + 1.0)
  expect s <= rays.first_arrival(layers, :s, F64(depth), km + 1.0)
}
