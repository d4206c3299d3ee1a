// The sun that a model station gets.

pub const hour = 3600
pub const day = 24 * hour

// In microwatts.
pub type Sunlight = u16 where it <= 400

// The sun is up for the first `daylight` seconds of each day, and is weak in the first `dull_days`.
pub data Sky {
  daylight: Int = day,
  time: Int = 0,
  dull_days: Int = 0,
  is_fading: Bool = false,  // It then falls evenly each day, from twice its average to nothing.
  haze: Int = 1,            // divides the sunlight, which then needn't be whole microwatts
}

const dull_sunlight = 5

pub fn Sky.harvest(self, sunlight: Sunlight) -> Int {
  left = @daylight - @time % day
  if left <= 0 { return 0 }
  average: Int = if @time / day < @dull_days { dull_sunlight } else { sunlight }
  if @is_fading { 2 * average * left / (@daylight * @haze) } else { average / @haze }
}

pub fn Sky.energy_so_far(self, sunlight: Sunlight) -> Int {
  // These are in seconds of average sun.
  up = min(@time % day, @daylight)
  today = if @is_fading { 2 * up - up * up / @daylight } else { up }
  light = @time / day * @daylight + today
  dull = min(light, @dull_days * @daylight)
  (dull * dull_sunlight + (light - dull) * sunlight) / @haze
}
