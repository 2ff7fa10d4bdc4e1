// The river as it really is, which the trainee only sees in the debrief.
//
// As in the notebook, lengths are in centimeters and speeds in millimeters a second, but here they
// aren't rounded. `at` is always a place on the tape, and `rise` is how far the level has come up.
import math { pi, tau }
import ./meter { Count, CountSeconds, Height, millimeters_per_turn }

// Over clean gravel, speed grows as this power of the height above the bed.
const gravel_power = 0.18
const power_added_by_weed = 1.0
const quickening_per_centimeter = 0.014

pub data Wave { size: F64, length: F64, phase: F64 }

fn Wave.angle(self, along: F64) -> F64 { tau * along / @length + @phase }

// A factor that wanders to either side of one.
fn wander(waves: [Wave], along: F64) -> F64 {
  1.0 + math.sum_of(waves, wave => wave.size * wave.angle(along).sin())
}

// A stretch of the tape that lies behind a rock, or over weed.
pub data Patch { center: F64, radius: F64 }

// This is one in the middle of a patch, and fades to nothing outside it.
fn influence(patches: [Patch], at: F64) -> F64 {
  sum = math.sum_of(patches, patch => (-((at - patch.center) / patch.radius).abs().powi(3)).exp())
  min(sum, 1.0)
}

pub data River {
  near_edge: Int,
  far_edge: Int,
  tape_length: Int,
  pool_depth: F64,
  pool_speed: F64,
  // This is between -1 and 1, and pushes the deep water toward the near bank or the far one.
  lean: F64 = 0.0,
  bars: List<Wave> = [],
  lanes: List<Wave> = [],
  pulses: List<Wave> = [],
  eddies: List<Patch> = [],
  weeds: List<Patch> = [],
} where 0 < near_edge < far_edge < tape_length

pub fn River.depth(self, at: F64, rise: F64 = 0.0) -> F64 {
  across = (at - F64(@near_edge)) / F64(@far_edge - @near_edge)
  if across <= 0.0 or across >= 1.0 { return 0.0 }

  leaning = across - @lean * across * (1.0 - across)
  @pool_depth * (pi * leaning).sin().abs().pow(0.55) * wander(@bars, at) + rise
}

// The mean speed from the surface to the bed, once the pulses have been averaged out.
pub fn River.mean_speed(self, at: F64, rise: F64 = 0.0) -> F64 {
  open_water = @pool_speed * (@depth(at) / @pool_depth).pow(0.6) * wander(@lanes, at)
  open_water * (1.0 - 1.55 * influence(@eddies, at)) * (1.0 + quickening_per_centimeter * rise)
}

pub fn River.speed(self, at: F64, fraction_down: F64, rise: F64 = 0.0) -> F64 {
  power = @profile_power(at)
  @mean_speed(at, rise) * (power + 1.0) * (1.0 - fraction_down).pow(power)
}

// The foam shows this to anyone on the bank.
pub fn River.surface_speed(self, at: F64) -> F64 { @speed(at, 0.0) }

fn River.profile_power(self, at: F64) -> F64 {
  gravel_power + power_added_by_weed * influence(@weeds, at)
}

// How far down the water runs at least as fast as `speed`, and in the same direction.
pub fn River.depth_of_speed(self, at: F64, speed: F64) -> F64 {
  times_as_fast = @surface_speed(at) / speed
  if times_as_fast <= 1.0 { return 0.0 }
  @depth(at) * (1.0 - times_as_fast.pow(-1.0 / @profile_power(at)))
}

// The current surges and slackens. This is its mean strength over a count, which gets closer to one
// as the count gets longer.
fn River.surge(self, at: F64, started: F64, seconds: F64) -> F64 {
  1.0 + math.sum_of(@pulses, pulse => {
    // Adding the place to the time keeps different stations out of step.
    (first, last) = (pulse.angle(at + started), pulse.angle(at + started + seconds))
    pulse.size * (first.cos() - last.cos()) / (last - first)
  })
}

// What the rod reads, to the nearest centimeter.
pub fn River.sound(self, at: Int, rise: F64 = 0.0) -> Int { nearest(@depth(F64(at), rise)) }

// What the meter reads, to the nearest turn.
pub fn River.count(
  self,
  at: Int,
  height: Height,
  started: Int,
  seconds: CountSeconds,
  rise: F64 = 0.0,
) -> Count {
  speed = @speed(F64(at), height.fraction_down, rise) * @surge(F64(at), F64(started), F64(seconds))
  turns = nearest(speed.abs() * F64(seconds) / F64(millimeters_per_turn))
  Count { turns, seconds, started, direction: if speed < 0.0 { :upstream } else { :downstream } }
}

pub fn nearest(number: F64) -> Int { number.round().to_int() else panic("the river isn't finite") }
