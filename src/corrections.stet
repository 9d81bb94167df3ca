// Turns the model's times into a place's own.
import ./rays { Seconds, Wave }

pub const max_correction_s = 10

type CorrectionSeconds = Seconds where -max_correction_s <= it <= max_correction_s

// What one place adds to each wave's time, for its height or its soil.
pub data Corrections { p: CorrectionSeconds, s: CorrectionSeconds }

// A time is raised if it's later than the model's time plus the correction.
pub data CorrectedTime { seconds: Seconds, is_raised: Bool }

// Corrects one wave's time by itself. That isn't enough for the slow wave if `could_swap_waves`.
pub fn Corrections.correct(self, wave: Wave, model_time: Seconds) -> CorrectedTime {
  sum = model_time + if wave is :p { @p } else { @s }
  CorrectedTime { seconds: max(sum, 0), is_raised: sum < 0 }
}

// The slow wave never comes first, so where the corrections would put it there, it's held back.
pub fn Corrections.correct_both(
  self,
  model_p: Seconds,
  model_s: Seconds,
) -> (CorrectedTime, CorrectedTime) {
  (p, s) = (@correct(:p, model_p), @correct(:s, model_s))
  if @could_swap_waves() and s.seconds < p.seconds {
    return (p, CorrectedTime { seconds: p.seconds, is_raised: true })
  }

  (p, s)
}

// The model's own times are in order, so they stay that way unless P is put off more than S.
pub fn Corrections.could_swap_waves(self) -> Bool { @p > @s }

// The fast and slow waves' times at this place, as the claims state them.
pub spec fn Corrections.applied_to(self, model_p: Seconds, model_s: Seconds) -> (Seconds, Seconds) {
  // No time is negative, and no corrections put the slow wave first.
  claim result.0 >= 0 and result.1 >= 0
  claim if model_p <= model_s { result.0 <= result.1 }

  // A place with no corrections gets the model's own times.
  claim if @p == 0 and @s == 0 and model_p >= 0 and model_s >= 0 { result == (model_p, model_s) }

  p = if model_p + @p < 0 { 0 } else { model_p + @p }
  s = if model_s + @s < 0 { 0 } else { model_s + @s }
  (p, if s < p and @s < @p { p } else { s })
}
