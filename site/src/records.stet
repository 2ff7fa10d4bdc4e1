// The most stars that the trainee has earned on each kind of river.
import json { Json }
import storage
import ./rules/reach { Reach }

data Records { stars: Map<Text, Int> = Map() }
Records is Json

// Only `:unsent` outlasts a crash. Stars that are in `:local` are carried over at the first save.
const records_key = "stream-gauging.records"
live earlier = storage.slot(records_key, Records {})
live records = storage.slot(records_key, @earlier.value, area: :unsent)

pub fn best_stars(reach: Reach) -> Int { @records.value.stars.get(reach.name) else 0 }

pub fn note_stars(reach: Reach, stars: Int) {
  @records.change(it => it.stars[reach.name] = max(stars, it.stars.get(reach.name) else 0))
}
