// Finds a name that a request gives twice.
import ./protocol { Name, NameList, Request }

pub data Repeat { list: NameList, name: Name }

pub fn first_in(request: Request) -> Repeat? {
  claim points_to_first(request, result?.list, result?.name)

  if first_repeat(request.stations.map(station => station.name)) is some(name) {
    return Repeat { list: :stations, name }
  }

  plan = try request.alert
  Repeat { list: :sensors, name: try first_repeat(plan.sensors.map(sensor => sensor.name)) }
}

fn first_repeat(names: [Name]) -> Name? {
  claim (result is none) == all_differ(names)
  claim if result is some(name) { is_first_repeat(names, name) }

  var seen = Set<Text>()
  for i, name in names {
    if not seen.add(name) {
      prove names[..i].has(name) and all_differ(names[..i])
      return name
    }
  }

  none
}

// There's a list and a name just when one repeats. That's the first to, and the stations come
// first.
pub spec fn points_to_first(request: Request, list: NameList?, name: Name?) -> Bool {
  stations = request.stations.map(station => station.name)
  sensors = if request.alert is some(plan) { plan.sensors.map(sensor => sensor.name) } else { [] }
  match (list, name) {
    (none, none) => all_differ(stations) and all_differ(sensors)
    (some(:stations), some(repeated)) => is_first_repeat(stations, repeated)
    (some(:sensors), some(repeated)) => all_differ(stations) and is_first_repeat(sensors, repeated)
    else => false
  }
}

// An entry has this name, as an earlier one does, and no entry before it is a repeat.
spec fn is_first_repeat(names: [Name], name: Name) -> Bool {
  any i in 0..names.size {
    names[i] == name and names[..i].has(name) and all_differ(names[..i])
  }
}

pub spec fn all_differ(names: [Name]) -> Bool {
  every i in 0..names.size {
    every j in 0..i { names[j] != names[i] }
  }
}
