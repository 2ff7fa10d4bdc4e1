// The most stars that the trainee has earned on each kind of river.
import json { Json }
import ./rules/reach { Reach }
import ./slots

pub data Records { stars: Map<Text, Int> = Map() }
pub Records is Json

pub fn best_stars(reach: Reach) -> Int { slots.records.value.stars.get(reach.name) else 0 }

pub fn note_stars(reach: Reach, stars: Int) {
  slots.records.change(it => it.stars[reach.name] = max(stars, it.stars.get(reach.name) else 0))
}
