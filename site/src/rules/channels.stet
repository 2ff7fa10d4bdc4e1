// Generates a river from its number, so that two people can gauge the same one.
import math { tau }
import random { Rng }
import ./reach { Reach }
import ./river { Patch, River, Wave }

pub const last_river_number = 9999
pub type RiverNumber = Int where 1 <= it <= last_river_number, "Rivers are numbered from 1 to 9999."

pub fn generate(reach: Reach, number: RiverNumber) -> River {
  var rng = random.stream(number, Int(reach))
  var river = plain_channel(edit rng)
  side = if rng.chance(0.5) { 1.0 } else { -1.0 }

  match reach {
    :run => river.lean = side * between(edit rng, 0.2, 0.5)
    :bend => {
      river.lean = side * between(edit rng, 0.7, 0.9)
      river.eddies = [patch(edit rng, river, 0.41 * side, 0.15)]
    }
    :weeds => {
      river.weeds = [
        patch(edit rng, river, 0.1 * side, 0.13),
        patch(edit rng, river, -0.27 * side, 0.08),
      ]
    }
    :boulders => {
      river.pool_speed *= 1.25
      river.eddies = [
        patch(edit rng, river, 0.17 * side, 0.075),
        patch(edit rng, river, -0.22 * side, 0.06),
      ]
    }
    :storm => {
      river.lean = side * between(edit rng, 0.3, 0.7)
      river.eddies = [patch(edit rng, river, -0.4 * side, 0.12)]
      for edit pulse in river.pulses { pulse.size *= 1.5 }
    }
  }

  river
}

fn plain_channel(edit rng: Rng) -> River {
  near_edge = 10 * (8 + rng.below(4))
  far_edge = near_edge + 10 * (75 + rng.below(26))
  River {
    near_edge,
    far_edge,
    tape_length: far_edge + 90,
    pool_depth: between(edit rng, 68.0, 78.0),
    pool_speed: between(edit rng, 520.0, 700.0),
    bars: waves(edit rng, [(0.11, 420.0), (0.07, 190.0), (0.03, 85.0)]),
    lanes: waves(edit rng, [(0.13, 380.0), (0.06, 160.0)]),
    pulses: waves(edit rng, [(0.1, 48.0), (0.15, 27.0), (0.12, 15.0), (0.08, 6.0)]),
  }
}

// Each shape is a wave's size and its usual length.
fn waves(edit rng: Rng, shapes: [(F64, F64)]) -> List<Wave> {
  shapes.map(((size, length)) => Wave {
    size,
    length: length * between(edit rng, 0.8, 1.2),
    phase: between(edit rng, 0.0, tau),
  })
}

// The offset from midstream and the radius are both fractions of the river's width.
fn patch(edit rng: Rng, river: River, offset: F64, radius: F64) -> Patch {
  width = F64(river.far_edge - river.near_edge)
  Patch {
    center: F64(river.near_edge) + width * (0.5 + offset + between(edit rng, -0.03, 0.03)),
    radius: width * radius * between(edit rng, 0.9, 1.1),
  }
}

fn between(edit rng: Rng, low: F64, high: F64) -> F64 { low + (high - low) * rng.float() }
