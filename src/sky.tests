// The sun that a model station gets.

pub const hour = 3600
pub const day = 24 * hour

// In microwatts.
pub type Sunlight = u16 where it <= 400

// The sun is up for the first `daylight` seconds of each day, and is weak in the first `dull_days`.
pub data Sky { daylight: Int = day, time: Int = 0, dull_days: Int = 0 }

const dull_sunlight = 5

pub fn Sky.harvest(self, sunlight: Sunlight) -> Int {
  if @time % day >= @daylight { return 0 }
  if @time / day < @dull_days { dull_sunlight } else { sunlight }
}

pub fn Sky.energy_so_far(self, sunlight: Sunlight) -> Int {
  light = @time / day * @daylight + min(@time % day, @daylight)
  dull = min(light, @dull_days * @daylight)
  dull * dull_sunlight + (light - dull) * sunlight
}
