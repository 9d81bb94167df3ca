// Times the waves at a place. Stations and sensors both get their times from here.
import ./corrections { CorrectedTime }
import ./earth { Position }
import ./model { Depth, Distance, Model, OutOfRange }
import ./protocol { Place, Sensor, Station }
import ./rays { Paths, Seconds, Wave }

part timing_rules

// An earthquake in the model's ground.
pub data Quake { model: read Model, epicenter: Position, depth_km: Depth }

pub data Times { km: Distance, p: CorrectedTime, s: CorrectedTime }

// Finding a wave's paths is most of a request's work. So a timer finds them when a place first
// needs them, and keeps them for the places after it.
pub type Timer { pub readonly quake: Quake, p_paths: Paths? = none, s_paths: Paths? = none }
  claim if @p_paths is some(paths) { identical(paths, @quake.paths(:p)) }
  claim if @s_paths is some(paths) { identical(paths, @quake.paths(:s)) }
  claim every method { identical(@quake, old @quake) }

pub fn Timer.new(quake: Quake) -> Timer { Timer { quake } }

// Times both waves.
pub fn Timer.times_at(edit self, place: Place) -> Times fails OutOfRange {
  claim succeeds == @quake.reaches(place)
  claim if succeeds {
    identical(result.km, @quake.epicenter.km_to(place.position))
      and @quake.is_time_at(place, :p, result.p)
      and @quake.is_time_at(place, :s, result.s)
  }

  km = @quake.model.place_distance(@quake.epicenter, place.position)
  (p, s) = place.corrections.correct_both(@first_arrival(:p, km), @first_arrival(:s, km))
  Times { km, p, s }
}

// Times one wave, and the other only if it could make a difference.
pub fn Timer.time_at(edit self, place: Place, wave: Wave) -> CorrectedTime fails OutOfRange {
  claim succeeds == @quake.reaches(place)
  claim if succeeds { @quake.is_time_at(place, wave, result) }

  if wave is :s and place.corrections.could_swap_waves() { return @times_at(place).s }
  km = @quake.model.place_distance(@quake.epicenter, place.position)
  place.corrections.correct(wave, @first_arrival(wave, km))
}

fn Timer.first_arrival(edit self, wave: Wave, km: Distance) -> Seconds {
  claim result == @quake.paths(wave).first_arrival(km)

  edit kept = if wave is :p { @p_paths } else { @s_paths }
  if kept is some(paths) { return paths.first_arrival(km) }

  paths = @quake.paths(wave)
  time = paths.first_arrival(km)
  kept = paths
  time
}

fn Quake.paths(self, wave: Wave) -> Paths { Paths(@model.layers, wave, @depth_km) }
