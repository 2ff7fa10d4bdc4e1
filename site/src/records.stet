// The most stars that the trainee has earned on each kind of river.
import json { Json }
import storage
import ./rules/reach { Reach }

data Records { stars: Map<Text, Int> = Map() }
Records is Json

live records = storage.slot("stream-gauging.records", Records {})

pub fn best_stars(reach: Reach) -> Int { @records.value.stars.get(reach.name) else 0 }

pub fn note_stars(reach: Reach, stars: Int) {
  @records.change(it => it.stars[reach.name] = max(stars, it.stars.get(reach.name) else 0))
}
