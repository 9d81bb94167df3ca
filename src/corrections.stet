// Turns the model's times into a place's own. Stations and sensors both get theirs from here.
import ./rays { Seconds }

pub const max_correction_s = 10

type CorrectionSeconds = Seconds where -max_correction_s <= it <= max_correction_s

// What one place adds to each wave's time, for its height or its soil.
pub data Corrections { p: CorrectionSeconds, s: CorrectionSeconds }

// A time is raised if it's later than the model's time plus the correction.
pub data CorrectedTime { seconds: Seconds, is_raised: Bool }

fn no_earlier_than(earliest: Seconds, sum: Seconds) -> CorrectedTime {
  CorrectedTime { seconds: max(sum, earliest), is_raised: sum < earliest }
}

pub fn Corrections.p_time(self, model_p: Seconds) -> CorrectedTime {
  no_earlier_than(0, model_p + @p)
}

// The slow wave never comes before the fast one, so where the corrections would put it first, it's
// held back. The fast wave is costly to time, so `model_p` is called only if that could happen.
pub fn Corrections.s_time(self, model_s: Seconds, model_p: fn() -> Seconds) -> CorrectedTime {
  earliest = if @could_swap_waves() { @p_time(model_p()).seconds } else { 0 }
  no_earlier_than(earliest, model_s + @s)
}

// The model's own times are in order, so they stay that way unless P is put off more than S.
pub fn Corrections.could_swap_waves(self) -> Bool { @p > @s }

// The fast and slow waves' times at this place, as the claims state them.
pub spec fn Corrections.applied_to(self, model_p: Seconds, model_s: Seconds) -> (Seconds, Seconds) {
  // No time is negative, and no corrections put the slow wave first.
  claim result.0 >= 0 and result.1 >= 0
  claim if model_p <= model_s { result.0 <= result.1 }

  // A place with no corrections gets the model's own times.
  claim if @p == 0 and @s == 0 and model_p >= 0 and model_s >= 0 { result == (model_p, model_s) }

  p = if model_p + @p < 0 { 0 } else { model_p + @p }
  s = if model_s + @s < 0 { 0 } else { model_s + @s }
  (p, if s < p and @s < @p { p } else { s })
}
